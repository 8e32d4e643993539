// The words of the emails to farmers.
import time { Date }
import zone
import ./moves { Move }
import ./plan { Farm }
import ./run { Run }
import ./schedule { Dates, Day }

pub data Letter { to: Text, subject: Text, text: Text }

// A correction has its farm's position in the plan.
pub type Cause =
  | rain(Day)
  | withdrawn_report(Day)
  | count(Day)
  | withdrawn_count(Day)
  | correction(Size)

// Returns a letter for each farmer with an unfinished farm whose dates differ between the two
// revisions of a run.
pub fn for_change(before: Run, after: Run, cause: Cause) -> List<Letter> {
  // **Nobody is missed.** An unfinished farm whose dates changed is in a letter to its farmer.
  claim miss_nobody(result, after.plan.farms, after.farms_finished(), before.dates(), after.dates())

  // **No false alarm.** Each letter is to a farmer whose dates did change.
  claim every letter in result {
    has_moved_farm(
      letter.address(),
      after.plan.farms,
      after.farms_finished(),
      before.dates(),
      after.dates(),
    )
  }

  // **One each.**
  claim every at, letter in result {
    every earlier in 0..at { result[earlier].address() != letter.address() }
  }

  (was, now) = (before.dates(), after.dates())
  told = moves.by_farmer(after.plan.farms, after.farms_finished(), was, now)
  written = told.map((_, moved) => letter_about(after, moved, cause))
  prove every i, entry in told.entry_list() {
    written[i].address() == entry.key and every move in entry.value {
      written[i].tells_of(after.plan.farms[move.farm], move.was, move.now)
    }
  }

  prove every _, moved in told {
    any letter in written {
      every move in moved {
        letter.tells_of(after.plan.farms[move.farm], move.was, move.now)
      }
    }
  }

  written
}

// Returns the letter for a correction of the farm at this position, if it's unfinished and isn't as
// first planned. It doesn't depend on earlier letters, since any of them may have gone astray.
pub fn for_correction(run: Run, at: Size) -> List<Letter> {
  require at < run.plan.farms.size

  was = run.as_first_planned().dates()[at]
  now = run.dates()[at]
  if at < run.farms_finished() or was == now { return [] }
  [letter_about(run, [Move { farm: at, was, now }], :correction(at))]
}

fn letter_about(run: Run, moved: [Move], cause: Cause) -> Letter {
  claim result.to == run.plan.farms[moved[0].farm].email
  claim every move in moved {
    result.text.contains(describe(run.plan.farms[move.farm].name, move.was, move.now))
  }

  paragraphs = moved.map(move => describe(run.plan.farms[move.farm].name, move.was, move.now))
  Letter {
    to: run.plan.farms[moved[0].farm].email,
    subject: "New shearing dates: {run.plan.name}, update {run.revision}",
    text: "{opening(cause)}\n\n{paragraphs.join("\n")}",
  }
}

fn opening(cause: Cause) -> Text {
  match cause {
    :rain(day) => "Rain on {long_date(day)} has moved your shearing."
    :withdrawn_report(day) =>
      "A report of rain on {long_date(day)} was withdrawn, so your shearing is earlier."
    :count(day) => "The gang's count for {long_date(day)} has moved your shearing."
    :withdrawn_count(day) =>
      "The gang's count for {long_date(day)} was withdrawn, which has moved your shearing."
    :correction(_) => "Your shearing has moved since it was first planned."
  }
}

fn describe(farm_name: Str, was: Dates, now: Dates) -> Text {
  "{farm_name}\nOld dates: {span(was)}\nNew dates: {span(now)}\n"
}

fn span(dates: Dates) -> Text {
  if dates.start == dates.finish { return long_date(dates.start) }
  "{long_date(dates.start)} to {long_date(dates.finish)}"
}

fn long_date(day: Day) -> Text {
  zone.format("%a %-d %b %Y", Date.from_day_number(day).start_of_day())
}

// ## The terms that the claims use

// A farmer is an email address, whatever its capitals.
pub spec fn Letter.address(self) -> [u8] { @to.lower_ascii() }

pub spec fn Letter.tells_of(self, farm: Farm, was: Dates, now: Dates) -> Bool {
  @address() == farm.email.lower_ascii()
    and if describe(farm.name, was, now) returns paragraph { @text.contains(paragraph) }
}

spec fn miss_nobody(
  written: [Letter],
  farms: [Farm],
  finished: Int,
  was: [Dates],
  now: [Dates],
) -> Bool {
  was.size == farms.size and now.size == farms.size and every at, farm in farms {
    if at >= finished and was[at] != now[at] {
      any letter in written { letter.tells_of(farm, was[at], now[at]) }
    }
  }
}

// Whether any of this farmer's unfinished farms moved. `was` and `now` have each farm's dates.
pub spec fn has_moved_farm(
  address: [u8],
  farms: [Farm],
  finished: Int,
  was: [Dates],
  now: [Dates],
) -> Bool {
  any at, farm in farms {
    farm.email.lower_ascii() == address and at >= finished and was.get(at) != now.get(at)
  }
}
