// Lays out what the commands print.
import time { DayNumber }
import unicode
import ./history { History }
import ./spot { Plan, Spot }
import ./thickness { inches }
import ./wording

pub data Report { text: Text, needs_attention: Bool }

data Entry { name: Str, place: read Spot, plan: Plan }

// Flagged spots come first, with the most urgent at the top, and then the rest by date.
fn entries(pipeline: History, today: DayNumber) -> List<Entry> {
  var all = List<Entry>()
  for name, place in pipeline.spots { all.push(Entry { name, place, plan: place.plan(today) }) }
  all.sort_by(entry => match entry.plan.action {
    :attend(alert) => (0, Int(alert), entry.name)
    :visit(day) => (1, day, entry.name)
  })

  all
}

fn section(title: Str, rows: [List<Text>]) -> Text {
  if rows.is_empty() { return "" }
  lines = unicode.format_table(rows, []).lines().map(line => "  {line}\n")
  "\n{title}\n{lines.join("")}"
}

// Every report begins with the spots that need attention, whatever the command was about.
fn with_attention(summary: Str, all: [Entry], details: Str) -> Report {
  var rows = List<List<Text>>()
  for entry in all {
    if entry.plan.action is :attend(_) {
      label = wording.action_label(entry.plan.action)
      rows.push([entry.name, label, wording.reason(entry.place, entry.plan)])
    }
  }

  Report {
    text: "{summary}\n{section("Needs attention now", rows)}{details}",
    needs_attention: not rows.is_empty(),
  }
}

fn schedule_rows(all: [Entry]) -> List<List<Text>> {
  var rows: List<List<Text>> = [
    ["Spot", "Next visit", "Deadline", "Set by", "Inches", "Measured", "Long-term", "Recent"],
  ]

  for entry in all {
    plan = entry.plan
    rates = plan.trend?.rates
    rows.push([
      entry.name,
      wording.action_label(plan.action),
      plan.deadline.map(deadline => wording.date(deadline.day)) else "",
      plan.deadline.map(deadline => wording.basis_label(deadline.basis)) else "",
      plan.trend.map(trend => inches(trend.latest.mils)) else "",
      plan.trend.map(trend => wording.date(trend.latest.day)) else "",
      rates.map(known => wording.mils_per_year(known.long_term)) else "",
      rates.map(known => wording.mils_per_year(known.recent)) else "",
    ])
  }

  rows
}

pub fn status(pipeline: History, today: DayNumber) -> Report {
  all = entries(pipeline, today)
  summary = "{all.size.with_noun("spot", "spots")}, as of {wording.date(today)}."
  with_attention(summary, all, section("Schedule (rates are in mils/yr)", schedule_rows(all)))
}

pub fn after_change(summary: Str, now: History, today: DayNumber) -> Report {
  with_attention(summary, entries(now, today), "")
}
