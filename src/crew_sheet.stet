// Writes the CSV sheet that a crew takes on its trip.
import ./roster { Stop }
import ./thickness { inches }
import ./thinning
import ./wording

// `add` reads this back, once the crew has filled in the three blank columns.
pub fn write(stops: [Stop]) -> Text {
  var sheet = "spot,date,thickness,replaced,from,by,flag,thinnest,recheck_over\n"
  for stop in stops {
    plan = stop.entry.plan
    flag = if plan.action is :attend(_) { wording.action_label(plan.action) } else { "" }
    thinnest = plan.trend?.thinnest.mils
    sheet.add("{csv_cell(stop.entry.name)},,,,")
    sheet.add("{wording.date(stop.slot.from)},{wording.date(stop.slot.by)},{flag},")
    sheet.add("{thinnest.map(mils => inches(mils)) else ""},")
    sheet.add("{thinnest.map(mils => inches(thinning.thickest_level(mils))) else ""}\n")
  }

  sheet
}

// The csv library would also quote a name that starts with a byte-order mark.
fn csv_cell(name: Str) -> Text {
  if name.has(',') or name.has('"') { "\"{name.replace("\"", "\"\"")}\"" } else { name }
}
