// Puts a spot's plan into the engineers' words.
import time { Date, DayNumber }
import ./schedule { Action, Alert, Basis }
import ./spot { Plan, Reading, Spot }
import ./suspicion { Suspicion }
import ./thickness { inches }
import ./thinning { Rate }

type Tenths = Decimal(1)

pub fn date(day: DayNumber) -> Text { "{Date.from_day_number(day)}" }

// This is rounded for show, with 365.25 days to the year. Deadlines use the exact fraction.
pub fn mils_per_year(rate: Rate) -> Text {
  Tenths.units((rate.loss * 7305 + rate.days) / (rate.days * 2)).text()
}

table alert_label(alert: Alert) -> Str {
  :at_minimum     => "AT MINIMUM"
  :inside_margin  => "INSIDE MARGIN"
  :overdue        => "OVERDUE"
  :no_access      => "NO ACCESS"
  :never_measured => "NEVER MEASURED"
}

pub table basis_label(basis: Basis) -> Str {
  :margin_reached   => "margin reached"
  :long_term_rate   => "long-term rate"
  :recent_rate      => "recent rate"
  :longest_interval => "longest interval"
  :short_history    => "short history"
}

pub fn action_label(action: Action) -> Text {
  match action {
    :visit(day) => date(day)
    :attend(alert) => alert_label(alert)
  }
}

// Says what sets the spot's next visit, or what's wrong if it has none.
pub fn reason(place: Spot, plan: Plan) -> Text {
  (some(trend), some(deadline)) = (plan.trend, plan.deadline) else return "it has no readings"
  limits = place.limits
  wall = "{inches(trend.thinnest.mils)} in on {date(trend.thinnest.day)}"
  minimum = "the minimum of {inches(limits.minimum)} in"
  cause = match (deadline.basis, trend.rates, schedule.shown_recent_rate(limits, trend)) {
    (:recent_rate, _, some(recent)) => "thinning has sped up to {mils_per_year(recent)} mils/yr"
    (:long_term_rate, some(rates), _) => "thinning at {mils_per_year(rates.long_term)} mils/yr"
    else => basis_label(deadline.basis)
  }

  due = "due by {date(deadline.day)} ({cause})"
  match plan.action {
    :attend(:at_minimum) => "{wall} is at or below {minimum}"
    :attend(:inside_margin) => "{wall} is within {inches(limits.margin)} in of {minimum}"
    :attend(:overdue) => "was {due}"
    :attend(:no_access) => "{due}, and its season ({limits.season}) has no day left before then"
    :attend(:never_measured) => panic("a spot with a trend has been measured")
    :visit(day) if day < deadline.day => "{due}, but its season closes on {limits.season.closes}"
    :visit(_) => cause
  }
}

fn dated_inches(reading: Reading) -> Text { "{inches(reading.thousandths)} in on {reading.date}" }

pub fn doubt(found: Suspicion) -> Text {
  match found.doubt {
    :thickening(other) => "thicker than {dated_inches(other)}, so it gains no time"
    :same_day_mismatch(other) => "disagrees with {dated_inches(other)}, which is thinner and counts"
    :sudden_loss(other) => "a sudden loss from {dated_inches(other)}, which is believed"
    :second_replacement(other) =>
      "a second replacement in under {suspicion.shortest_life_days} days, "
        + "so {dated_inches(other)} no longer counts"
    :no_thicker_than_old_pipe(other) =>
      "marked as new pipe, but hardly thicker than the old, at {dated_inches(other)}"
    :unmarked => "unmarked on the day of a replacement, so it's taken to be of the old pipe"
  }
}

// Ends a warning about a spot, in a report on the whole pipeline.
pub fn crew_note(place: Spot) -> Str {
  if place.is_retired() { "; retired, so no crew is sent" } else { "" }
}
