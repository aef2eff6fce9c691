// The command line and the files. The other modules use no ports.
import cli
import io
import system
import time { Date }
import zone
import ./history { History }
import ./input/csv_file { Refused }
import ./input/readings_file
import ./input/spots_file
import ./input/trips_file
import ./outcome { Outcome }
import ./report { Done, Report }
import ./spot { Reading }
import ./thickness

// Keeps a pipeline's wall thickness readings, and sets each spot's next inspection.
data Options {
  today: Date?,  // plan as of this date, in place of the local date
  command: Command,
}

type Command =
  | spots(history: cli.File, csv: cli.File)  // add spots or change their limits; starts a history
  | add(history: cli.File, csv: cli.File)  // add readings, and report what they change
  | status(history: cli.File)  // list every spot's next visit
  | show(history: cli.File, spot: Text)  // list one spot's limits and readings
  | void(history: cli.File, spot: Text, date: Date, inches: Text, Voiding)  // set a reading aside
  | restore(history: cli.File, spot: Text, date: Date, inches: Text, Restoring)  // undo a void
  | retire(history: cli.File, spot: Text, Retiring)  // stop visiting a spot
  | resume(history: cli.File, spot: Text)  // undo a retire
  | trips(history: cli.File, csv: cli.File, Planning)  // put each spot on a crew's trip

data Voiding {
  reason: Reason,  // why it's a mistake
  replaced: Bool,  // the reading is marked as new pipe
}

data Restoring {
  replaced: Bool,  // the reading is marked as new pipe
}

data Retiring {
  reason: Reason,  // why it's no longer visited
}

data Planning {
  until: Date,   // the CSV lists every trip up to this date, and later visits wait
  sheet: Text?,  // print only this trip's spots, as CSV for its crew
}

type Reason = Text where not it.is_blank(), "can't be blank"

Options is cli.Cli { today as "--today DATE", command as "COMMAND" }
Voiding is cli.Cli { reason as "--reason TEXT" }
Restoring is cli.Cli
Retiring is cli.Cli { reason as "--reason TEXT" }
Planning is cli.Cli { until as "--until DATE", sheet as "--sheet TRIP" }

// Each line is a message for the user.
data Failure { lines: List<Text> }

const exit_failed: u8 = 1
const exit_needs_attention: u8 = 3

// Nothing but `update` writes a file.
claim never uses files except [files.read, update]

fn local_date() -> Date {
  here = zone.local(system.time_zone()) catch e { fail Failure { lines: ["{e}, so pass --today"] } }
  here.to_local(Clock.now()).date
}

fn decode(file: cli.File, saved: [u8]) -> History {
  History.decode(saved) catch e {
    fail Failure { lines: ["{file.text()} can't be read as a history: {e}"] }
  }
}

fn load(file: cli.File) -> History { decode(file, io.read(file.path())) }

// What's saved has every reading of the history that was read.
claim before report.after_change(_, was, now, _) { now.keeps_readings_of(was) }

// Every command that saves goes through here. Other runs wait their turn, and if `change` fails,
// nothing is saved.
fn update<E>(
  file: cli.File,
  today: Date,
  may_create: Bool,
  change: pure fn(edit History) -> Done fails E,
) -> Outcome {
  // The report flags the spots of the history that's saved.
  claim if succeeds {
    last History.encode(saved) returned _
      and result.printout is :report(printed)
      and printed.flags_exactly(saved, today.day_number())
      and result.needs_attention == (printed.flags.size > 0)
  }

  var printed: Report? = none
  io.update(file.path(), saved => {
    claim if succeeds {
      any report.after_change(_, was, now, _) returned _ {
        result == now.encode().bytes and if saved is some(bytes) { decode(file, bytes) == was }
      }
    }

    if saved is none and not may_create { fail io.error(file.path(), :missing) }
    was = if saved is some(bytes) { decode(file, bytes) } else { History.new() }
    var now = copy was
    done = change(edit now)
    printed = report.after_change(done, was, now, today.day_number())
    now.encode().into_bytes()
  })

  Outcome.of(printed else panic("an update that succeeds has made its change"))
}

fn refusal(csv: cli.File, refused: Refused) -> Failure {
  problems = refused.problems.map(problem => "{csv.text()}: {problem}")
  Failure { lines: problems + ["the history wasn't changed"] }
}

fn set_spots(file: cli.File, csv: cli.File, today: Date) -> Outcome {
  text = io.read_text(csv.path())
  update(file, today, true, (edit pipeline) => {
    listed = spots_file.set_spots(edit pipeline, text) catch e { fail refusal(csv, e) }
    Done { summary: "Set the limits of {listed.with_noun("spot", "spots")}." }
  })
}

fn add_readings(file: cli.File, csv: cli.File, today: Date) -> Outcome {
  text = io.read_text(csv.path())
  update(file, today, false, (edit pipeline) => {
    added = readings_file.add_readings(edit pipeline, text, today) catch e { fail refusal(csv, e) }
    skipped = if added.repeated == 0 {
      ""
    } else {
      ", and skipped {added.repeated.with_commas()} already there"
    }

    Done {
      summary: "Added {added.new.with_noun("reading", "readings")}{skipped}.",
      still_void: added.still_void,
      not_measured: added.not_measured,
    }
  })
}

fn plan_trips(file: cli.File, csv: cli.File, planning: Planning, today: Date) -> Outcome {
  if planning.until < today {
    fail Failure {
      lines: ["--until is {planning.until}, but must be no earlier than today, {today}"],
    }
  }

  trips = trips_file.read_trips(io.read_text(csv.path())) catch Refused(e) { fail refusal(csv, e) }

  var sheet_for: Int? = none
  if planning.sheet is some(name) {
    sheet_for = trips.find_where(trip => trip.name == name)
      else fail Failure { lines: ["there's no trip named {name} in {csv.text()}"] }
  }

  Outcome.of_trips(load(file), trips, today.day_number(), planning.until.day_number(), sheet_for)
}

fn named_reading(date: Date, inches: Str, replaced: Bool) -> Reading {
  thousandths = thickness.parse_inches(inches)
    else fail Failure { lines: ["the thickness must be {thickness.expected}"] }
  Reading { date, thousandths, replaced }
}

fn run(command: Command, today: Date) -> Outcome {
  // Each command but `trips` prints a report that flags the spots of the history that it read or
  // saved, and needs attention for those alone.
  spec day = today.day_number()
  claim if succeeds and command is not :trips(_, _, _) {
    result.printout is :report(printed)
      and result.needs_attention == (printed.flags.size > 0)
      and match command {
        :status(_) => last load returned pipeline and printed.flags_exactly(pipeline, day)
        :show(_, name) => last load returned pipeline and printed.flags_one(pipeline, name, day)
        else => last History.encode(saved) returned _ and printed.flags_exactly(saved, day)
      }
  }

  // `trips` also finds a trip lacking, prints a sheet if it's asked to, and changes no history.
  claim if succeeds and command is :trips(_, _, planning) {
    last load returned pipeline
      and last trips_file.read_trips returned trips
      and result.is_exact_for_trips(pipeline, trips, day, planning.until.day_number())
      and (result.printout is :sheet(_)) == (planning.sheet is not none)
  }

  claim if command is :trips(_, _, _) { update never called }

  match command {
    :spots(file, csv) => set_spots(file, csv, today)
    :add(file, csv) => add_readings(file, csv, today)
    :status(file) => Outcome.of(report.status(load(file), today.day_number()))
    :show(file, name) => Outcome.of(report.show(load(file), name, today.day_number()))
    :void(file, name, date, inches, voiding) => update(file, today, false, (edit pipeline) => {
      pipeline.void(name, named_reading(date, inches, voiding.replaced), voiding.reason)
      Done { summary: "Voided 1 reading." }
    })
    :restore(file, name, date, inches, restoring) => update(file, today, false, (edit pipeline) => {
      pipeline.restore(name, named_reading(date, inches, restoring.replaced))
      Done { summary: "Restored 1 reading." }
    })
    :retire(file, name, retiring) => update(file, today, false, (edit pipeline) => {
      pipeline.retire(name, retiring.reason)
      Done { summary: "Retired 1 spot." }
    })
    :resume(file, name) => update(file, today, false, (edit pipeline) => {
      pipeline.resume(name)
      Done { summary: "Resumed 1 spot." }
    })
    :trips(file, csv, planning) => plan_trips(file, csv, planning, today)
  }
}

fn complain(lines: [Text]) -> u8 {
  for line in lines { Log.line("pipewall: {system.unquoted_line(line)}") }
  exit_failed
}

fn main() -> u8 {
  // Once a command has worked, it prints its report or sheet, and exits with 3 just if a spot needs
  // attention or has no trip.
  claim every run(_, _) returned outcome {
    if io.with_stdout returned _ {
      io.printed() == outcome.text().bytes and result == if outcome.needs_attention { 3 } else { 0 }
    } else {
      result == 1
    }
  }

  claim if run failed _ { result == 1 }

  options = cli.read<Options>("pipewall") catch e { return cli.report(e) }
  outcome = run(options.command, options.today else local_date()) catch e {
    return match e {
      Failure(failure) => complain(failure.lines)
      history.UnknownSpot(unknown) => complain(["{unknown}"])
      spot.VoidError(problem) => complain([problem.message])
      spot.RetireError(problem) => complain([problem.message])
      io.Error(problem) => complain([problem.unquoted()])
    }
  }

  io.with_stdout(print => print(outcome.text())) catch e {
    return complain(["the command was carried out, but its report was cut short: {e}"])
  }

  if outcome.needs_attention { exit_needs_attention } else { 0 }
}
