import time { Date }
import ./count { Shorn }
import ./plan { Sheep }
import ./samples { autumn_plan, farm, march }

test "the longest run, with the most rain, stays in the calendar" {
  start = Date { year: 2999, month: 12, day: 31 }
  var run = Run { plan: Plan { name: "Long", start, farms: [farm("Glen", 1_000, 1)] } }
  for i in 0..1_000 {
    run = run.with_rain(Rain { day: start.day_number() + 3 * i, farms: [0] })
  }

  expect run.stints().last()?.day == start.day_number() + 2_999
  expect run.with_rain(Rain { day: 0, farms: [0] }) fails error.Error { status: 409, .. }
}

fn run_of(flocks: [Sheep], daily_tally: Sheep = 100) -> Run {
  Run { plan: autumn_plan(flocks.map(flock => farm("Glen", flock, daily_tally))) }
}

fn Run.counted(self, date: Int, farms: List<Shorn>) -> Run {
  @with_count(Count { day: march(date), farms })
}

// Each stint as (farm, date in March, sheep).
fn Run.days(self) -> List<(Int, Int, Int)> {
  @stints().map(stint => (Int(stint.farm), stint.day - march(0), Int(stint.sheep)))
}

test "what a count leaves is planned from the next day, however little was shorn" {
  expect run_of([150, 50]).counted(1, [Shorn { farm: 0, sheep: 10 }]).days()
    == [(0, 1, 10), (0, 2, 100), (0, 3, 40), (1, 3, 50)]
}

test "a count records the days before it, and withdrawing it plans them again" {
  (run, rain) = (run_of([300]), Rain { day: march(1), farms: [0] })
  wet = run.counted(3, []).with_rain(rain)
  expect wet.days() == [(0, 1, 100), (0, 2, 100), (0, 4, 100)]
  expect wet.without_count(march(3)).days() == run.with_rain(rain).days()
}

test "an idle day that was recorded stays idle when its rain is withdrawn" {
  run = run_of([200]).with_rain(Rain { day: march(1), farms: [0] }).counted(4, [])
  expect run.without_report(1).days() == [(0, 3, 100), (0, 5, 100)]
}

test "a count can't come after the last farm is finished, with sheep or without" {
  farms: List<Shorn> = each([], [Shorn { farm: 0, sheep: 1, left: 0 }])
  expect run_of([100]).counted(each(2, 300_000), farms) fails error.Error { status: 409, .. }
}

test "a count that an earlier release took after the run's end can be withdrawn, but not replaced" {
  run = run_of([100])
  saved = Run { ..run, closed: run.closed.up_to(march(400), run.stints()) }
  expect saved.with_rain(Rain { day: march(1), farms: [0] }).closed == saved.closed
  expect saved.counted(400, []) fails error.Error { status: 409, .. }
  expect saved.without_count(march(400)).closed == run.closed
}

test "a count can't take a flock past 1,000,000 sheep, or a run past 1,000 days of shearing" {
  large = run_of([500], 1_000_000)
  expect large.counted(1, [Shorn { farm: 0, sheep: 1, left: 999_999 }]).flock_at(0) == 1_000_000
  expect large.counted(1, [Shorn { farm: 0, sheep: 1, left: 1_000_000 }]) fails error.Error {
    status: 409,
    ..,
  }

  long = run_of([200, 1])
  expect long.counted(2, [Shorn { farm: 0, sheep: 1, left: 99_799 }]).flock_at(0) == 99_900
  expect long.counted(2, [Shorn { farm: 0, sheep: 1, left: 99_800 }]) fails error.Error {
    status: 409,
    ..,
  }
}

test "a run has at most 1,000 counts, and the last of them can still be replaced" {
  var run = run_of([100])
  for date in 1..=1_000 { run = run.counted(date, []) }

  expect run.counted(1_001, []) fails error.Error { status: 409, .. }
  expect run.counted(1_000, [Shorn { farm: 0, sheep: 100 }]).days() == [(0, 1_000, 100)]
}
