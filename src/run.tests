import time { Date }
import ./plan { Farm }

test "the longest run, with the most rain, stays in the calendar" {
  farm = Farm { name: "Glen", email: "glen@example.com", flock: 1_000, daily_tally: 1 }
  start = Date { year: 2999, month: 12, day: 31 }
  var run = Run { plan: Plan { name: "Long", start, farms: [farm] } }
  for i in 0..1_000 {
    run = run.with_rain(Rain { day: start.day_number() + 3 * i, farms: [0] })
  }

  expect run.stints().last()?.day == start.day_number() + 2_999
  expect run.with_rain(Rain { day: 0, farms: [0] }) fails error.Error { status: 409, .. }
}
