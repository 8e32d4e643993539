fn farm(sheep: SheepLeft, daily_tally: Sheep = 100) -> Workload { Workload { sheep, daily_tally } }

// Each stint as (farm, day, sheep), in a run that starts on day 1.
fn worked(farms: [Workload], rains: [Rain] = []) -> List<(Int, Int, Int)> {
  stints(1, farms, rains).map(stint => (Int(stint.farm), Int(stint.day), Int(stint.sheep)))
}

test "the next farm gets what's left of the day" {
  expect worked([farm(150), farm(30), farm(100)])
    == [(0, 1, 100), (0, 2, 50), (1, 2, 30), (2, 2, 20), (2, 3, 80)]
}

test "a shared day is held to the lowest tally of its farms" {
  expect worked([farm(10, 40), farm(130)]) == [(0, 1, 10), (1, 1, 30), (1, 2, 100)]
  expect worked([farm(50), farm(40, 40)]) == [(0, 1, 50), (1, 2, 40)]
}

test "rain costs its own day and the next, and a second day of it costs one more" {
  (second, third) = (Rain { day: 2, farms: [0] }, Rain { day: 3, farms: [0] })
  expect worked([farm(200)], [second]) == [(0, 1, 100), (0, 4, 100)]
  expect worked([farm(200)], [third, second, third]) == [(0, 1, 100), (0, 5, 100)]
}

test "rain on the eve of the run costs its first day" {
  expect worked([farm(100)], [Rain { day: 0, farms: [0] }]) == [(0, 2, 100)]
}

test "the gang waits for a wet farm, even if a later one is dry" {
  expect worked([farm(100), farm(100)], [Rain { day: 1, farms: [0] }]) == [(0, 3, 100), (1, 4, 100)]
}

test "rain moves nothing if the gang has left that farm, or it dries before they come" {
  farms = [farm(200), farm(100)]
  expect worked(farms, [Rain { day: 3, farms: [0] }, Rain { day: 1, farms: [1] }]) == worked(farms)
}

test "a finished farm holds nobody up, however wet it is or low its tally" {
  expect worked([farm(0, 10), farm(100)], [Rain { day: 1, farms: [0] }]) == [(1, 1, 100)]
}

test "each stint says how many sheep it leaves at its farm" {
  expect stints(1, [farm(250), farm(60)], []).map(stint => Int(stint.left)) == [150, 50, 0, 10, 0]
}

// A small run, in which rain and shared days often meet.
type Few = Int where 1 <= it <= 6
type EarlyDay = Int where 0 <= it <= 9
type Position = Int where 0 <= it <= 3
type FewOrNone = Int where 0 <= it <= 6
type SmallFarms = List<(FewOrNone, Few)> where it.size <= 4
type SmallRains = List<(EarlyDay, List<Position>)> where it.size <= 6

fn farms_of(small: SmallFarms) -> List<Workload> {
  small.map(((flock, tally)) => farm(flock, tally))
}

fn rains_of(small: SmallRains) -> List<Rain> {
  small.map(((day, farms)) => Rain { day, farms: farms.map(at => Size(at)) })
}

// The day on which each sheep is shorn, in order.
fn day_of_each_sheep(farms: [Workload], rains: [Rain]) -> List<Int> {
  stints(1, farms, rains).flat_map(stint => List.filled(stint.sheep, Int(stint.day)))
}

// Tries every way of working that the rules allow, including those that hold sheep back, and
// returns the first day on which any of them shears each sheep.
fn soonest_possible(farms: [Workload], rains: [Rain]) -> List<Int> {
  var homes = List<Size>()
  for at, each in farms { homes.grow_by(each.sheep, at) }

  var soonest = List<Int>(), day = 1
  while soonest.size < homes.size {
    // Since the gang may always stop early, any count up to the best so far may have been shorn.
    best = soonest.size
    for from in 0..=best {
      for to in from..=homes.size {
        batch = homes[from..to]
        is_dry = rains.all(rain => {
          (rain.day != day and rain.day != day - 1) or not batch.any(home => rain.farms.has(home))
        })

        if is_dry and batch.all(home => batch.size <= farms[home].daily_tally) {
          soonest.grow_to(to, day)
        }
      }
    }

    day += 1
  }

  soonest
}

test "no way of working shears any sheep sooner" (small: SmallFarms, wet: SmallRains) {
  (farms, rains) = (farms_of(small), rains_of(wet))
  expect day_of_each_sheep(farms, rains) == soonest_possible(farms, rains)
}

test "more rain never brings a sheep forward" (
  small: SmallFarms,
  wet: SmallRains,
  more: SmallRains,
) {
  before = day_of_each_sheep(farms_of(small), rains_of(wet))
  after = day_of_each_sheep(farms_of(small), rains_of(wet) + rains_of(more))
  for at, day in before { expect after[at] >= day }
}
