// The words of the emails to farmers.
import time { Date }
import zone
import ./moves { Move }
import ./run { Run }
import ./schedule { Dates, Day }

pub data Letter { to: Text, subject: Text, text: Text }

pub type Cause = rain(Day) | withdrawn_report(Day)

// Returns a letter for each farmer whose dates differ between the two revisions of a run.
pub fn for_change(before: Run, after: Run, cause: Cause) -> List<Letter> {
  moves.by_farmer(after.plan.farms, before.dates(), after.dates()).map((_, moved) => {
    paragraphs = moved.map(move => describe(after.plan.farms[move.farm].name, move))
    Letter {
      to: after.plan.farms[moved[0].farm].email,
      subject: "New shearing dates: {after.plan.name}, update {after.revision}",
      text: "{opening(cause)}\n\n{paragraphs.join("\n")}",
    }
  })
}

fn opening(cause: Cause) -> Text {
  match cause {
    :rain(day) => "Rain on {long_date(day)} has moved your shearing."
    :withdrawn_report(day) =>
      "A report of rain on {long_date(day)} was withdrawn, so your shearing is earlier."
  }
}

fn describe(farm_name: Str, move: Move) -> Text {
  "{farm_name}\nOld dates: {span(move.was)}\nNew dates: {span(move.now)}\n"
}

fn span(dates: Dates) -> Text {
  if dates.start == dates.finish { return long_date(dates.start) }
  "{long_date(dates.start)} to {long_date(dates.finish)}"
}

fn long_date(day: Day) -> Text {
  zone.format("%a %-d %b %Y", Date.from_day_number(day).start_of_day())
}
