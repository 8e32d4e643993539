// Works out which sheep are shorn on which day. Nothing here knows about requests or the store.
import time
import ./plan { Sheep }

// Days are counted from 1970 here, so that the rules are plain arithmetic.
pub type Day = time.DayNumber

// It rained on `day` at these farms, which are positions in the plan, from 0.
pub data Rain { day: Day, farms: List<Size> }

pub type SheepLeft = Int where 0 <= it <= 1_000_000

// What there is to do at one farm. A finished farm has no sheep.
pub data Workload { sheep: SheepLeft, daily_tally: Sheep }

// A day's work at one farm, and how many sheep it `left` there.
pub data Stint { farm: Size, day: Day, sheep: Sheep, left: SheepLeft }

// Returns the stints from `start` on, in the order that they're worked. The gang always shears as
// much as it may of the first farm that isn't finished.
pub fn stints(start: Day, farms: [Workload], rains: [Rain]) -> List<Stint> {
  claim every stint in result { stint.farm < farms.size and stint.day >= start }

  // **Dry sheep.** No farm is shorn on a day it had rain, or on the day after.
  claim every stint in result {
    not had_rain(rains, stint.farm, stint.day) and not had_rain(rains, stint.farm, stint.day - 1)
  }

  // **Planned order.** No farm is begun until those before it are finished.
  claim in_order(result)

  // **Every sheep once.**
  claim every at, farm in farms { shorn_at(result, at) == farm.sheep }
  claim counts_down(farms, result)

  // **The tally.** A day's sheep, at all farms together, are within the tally of each of them.
  claim every stint in result { shorn_on(result, stint.day) <= farms[stint.farm].daily_tally }

  // **No needless wait.** The gang only leaves work for a later day if the sheep are wet, or the
  // day's tally has been reached.
  claim never_idle(start, farms, rains, result)

  var done = List<Stint>(), day = start
  var shorn_today = 0, lowest_tally_today = Int.max_value()
  for at, farm in farms {
    invariant every other in 0..at { shorn_at(done, other) == farms[other].sheep }
    invariant shorn_today == shorn_on(done, day)
    invariant every stint in done { shorn_on(done, stint.day) <= farms[stint.farm].daily_tally }
    invariant day == free_from(start, done, done.size)

    var left: Int = farm.sheep
    while left > 0 {
      invariant every stint in done { stint.farm <= at and start <= stint.day <= day }
      invariant left >= 0 and shorn_at(done, at) + left == farm.sheep
      invariant shorn_today == shorn_on(done, day)
      invariant every stint in done {
        if stint.day == day { lowest_tally_today <= farms[stint.farm].daily_tally }
      }

      invariant never_idle(start, farms, rains, done)
      invariant every lost in free_from(start, done, done.size)..day {
        has_to_wait(farms, rains, done, at, lost)
      }

      invariant lowest_tally_today == Int.max_value() or any stint in done {
        stint.day == day and lowest_tally_today == farms[stint.farm].daily_tally
      }

      tally = min(lowest_tally_today, farm.daily_tally)
      if shorn_today >= tally or is_wet(rains, at, day) {
        day += 1
        shorn_today = 0
        lowest_tally_today = Int.max_value()
        continue
      }

      sheep = min(left, tally - shorn_today)
      left -= sheep
      done.push(Stint { farm: at, day, sheep, left })
      shorn_today += sheep
      lowest_tally_today = tally
    }
  }

  done
}

fn is_wet(rains: [Rain], farm: Size, day: Day) -> Bool {
  claim result == (had_rain(rains, farm, day) or had_rain(rains, farm, day - 1))

  rains.any(rain => rain.day <= day <= rain.day + 1 and rain.farms.has(farm))
}

// A farm's first and last days of shearing.
pub data Dates { start: Day, finish: Day }

pub fn dates_at(worked: [Stint], farm: Size) -> Dates {
  claim are_dates_of(worked, farm, result)

  days = worked.filter(stint => stint.farm == farm).map(stint => stint.day)
  (some(start), some(finish)) = (days.min(), days.max()) else panic("every farm has sheep to shear")
  Dates { start, finish }
}

// ## The terms that the claims use

pub spec fn had_rain(rains: [Rain], farm: Size, day: Int) -> Bool {
  any rain in rains { rain.day == day and rain.farms.has(farm) }
}

pub spec fn in_order(worked: [Stint]) -> Bool {
  every i in 0..worked.size {
    every j in i..worked.size {
      worked[i].farm <= worked[j].farm and worked[i].day <= worked[j].day
    }
  }
}

pub spec fn are_dates_of(worked: [Stint], farm: Int, dates: Dates) -> Bool {
  (every stint in worked {
    if stint.farm == farm { dates.start <= stint.day <= dates.finish }
  })
    and (any stint in worked { stint.farm == farm and stint.day == dates.start })
    and (any stint in worked { stint.farm == farm and stint.day == dates.finish })
}

pub spec fn shorn_at(worked: [Stint], farm: Int) -> Int {
  worked.sum(stint => if stint.farm == farm { stint.sheep } else { 0 })
}

// Each stint's `left` is what its farm had, less what has been shorn there so far.
pub spec fn counts_down(farms: [Workload], worked: [Stint]) -> Bool {
  every i, stint in worked {
    farms.get(stint.farm) is some(farm)
      and stint.left == farm.sheep - shorn_at(worked[..i + 1], stint.farm)
  }
}

pub spec fn shorn_on(worked: [Stint], day: Int) -> Int {
  worked.sum(stint => if stint.day == day { stint.sheep } else { 0 })
}

pub spec fn never_idle(start: Day, farms: [Workload], rains: [Rain], worked: [Stint]) -> Bool {
  every i in 0..worked.size {
    every day in free_from(start, worked, i)..worked[i].day {
      has_to_wait(farms, rains, worked, worked[i].farm, day)
    }
  }
}

// The day on which the gang has finished the first `count` stints.
spec fn free_from(start: Day, worked: [Stint], count: Int) -> Int {
  if 0 < count <= worked.size { worked[count - 1].day } else { start }
}

pub spec fn has_to_wait(
  farms: [Workload],
  rains: [Rain],
  worked: [Stint],
  farm: Size,
  day: Int,
) -> Bool {
  had_rain(rains, farm, day)
    or had_rain(rains, farm, day - 1)
    or reaches_tally(farms, farm, shorn_on(worked, day))
    or any stint in worked {
      stint.day == day and reaches_tally(farms, stint.farm, shorn_on(worked, day))
    }
}

spec fn reaches_tally(farms: [Workload], farm: Size, sheep: Int) -> Bool {
  farm < farms.size and sheep >= farms[farm].daily_tally
}
