// Proves that planned days are as early as they can be. So rain pushes a run back only as far as it
// must, and never brings a farm forward. Nothing here runs.
import ./run { Run }
import ./schedule {
  Dates, Day, Rain, Stint, Workload, are_dates_of, had_rain, has_to_wait, in_order, never_idle,
  shorn_at, shorn_on,
}

// **Only as far as it must.** After the closed days, no way of working that keeps the rules has
// shorn more sheep by the end of any day, or starts or finishes any farm sooner.
pub proof fn no_way_is_sooner(run: Run, other: [Stint], day: Int, farm: Size, other_dates: Dates) {
  require is_allowed(run.first_open_day(), run.workloads(), run.rains(), other)

  claim if run.planned() returns worked { shorn_by(other, day) <= shorn_by(worked, day) } by {
    is_never_behind(run.first_open_day(), run.workloads(), run.rains(), run.planned(), other, day)
  }

  claim if run.dates() returns dates
      and farm < dates.size
      and are_dates_of(run.closed.stints + other, farm, other_dates) {
    dates[farm].start <= other_dates.start and dates[farm].finish <= other_dates.finish
  } by {
    dates_are_no_later(
      run.closed.stints,
      run.first_open_day(),
      run.workloads(),
      run.rains(),
      run.planned(),
      other,
      farm,
      run.dates()[farm],
      other_dates,
    )
  }
}

// **Never forward.** A report makes no farm start or finish sooner.
pub proof fn rain_brings_no_farm_forward(run: Run, rain: Rain) {
  claim if run.with_rain(rain) returns wetter
      and run.dates() returns was
      and wetter.dates() returns now {
    are_no_later(was, now)
  } by {
    less_rain_is_no_later(run, run.with_rain(rain))
  }
}

// Withdrawing one makes none later, which the email about it takes for granted.
pub proof fn withdrawal_puts_no_farm_back(run: Run, report_id: Int) {
  claim if run.without_report(report_id) returns drier
      and run.dates() returns was
      and drier.dates() returns now {
    are_no_later(now, was)
  } by {
    less_rain_is_no_later(run.without_report(report_id), run)
  }
}

// When the farmer and the gang boss report the same rain, the second report moves nothing.
pub proof fn repeated_report_moves_nothing(run: Run, rain: Rain) {
  require any report in run.reports { report.rain == rain }

  claim if run.with_rain(rain) returns again
      and run.dates() returns was
      and again.dates() returns now {
    now == was
  } by {
    less_rain_is_no_later(run, run.with_rain(rain))
    less_rain_is_no_later(run.with_rain(rain), run)
  }
}

// Nothing moves a finished farm but a change to the counts. So although emails leave finished farms
// out, they tell of every farm that rain moves.
pub proof fn rain_moves_no_finished_farm(run: Run, other: Run) {
  require run.plan == other.plan, run.closed == other.closed

  claim if run.dates() returns was and other.dates() returns now {
    every at, dates in was {
      if at < run.farms_finished() { now[at] == dates }
    }
  }
}

// ## The terms that the claims use

spec fn are_no_later(these: [Dates], others: [Dates]) -> Bool {
  these.size == others.size and every at, dates in these {
    dates.start <= others[at].start and dates.finish <= others[at].finish
  }
}

// A way of working that breaks no rule. It may leave the gang idle.
spec fn is_allowed(start: Day, farms: [Workload], rains: [Rain], worked: [Stint]) -> Bool {
  is_whole_run(farms, worked) and every stint in worked {
    stint.day >= start
      and not had_rain(rains, stint.farm, stint.day)
      and not had_rain(rains, stint.farm, stint.day - 1)
      and shorn_on(worked, stint.day) <= farms[stint.farm].daily_tally
  }
}

// The stints shear every sheep once, in the planned order.
spec fn is_whole_run(farms: [Workload], worked: [Stint]) -> Bool {
  in_order(worked)
    and (every stint in worked { stint.farm < farms.size })
    and every at, farm in farms { shorn_at(worked, at) == farm.sheep }
}

// How many sheep have been shorn by the end of a day.
spec fn shorn_by(worked: [Stint], day: Int) -> Int {
  worked.sum(stint => if stint.day <= day { stint.sheep } else { 0 })
}

// ## The proof
// Sheep are shorn in a fixed order, so the count that's been shorn says where the gang is.

spec fn sheep_before(farms: [Workload], farm: Int) -> Int {
  if 0 < farm <= farms.size { sheep_before(farms, farm - 1) + farms[farm - 1].sheep } else { 0 }
}

spec fn shorn_before(worked: [Stint], farm: Int) -> Int {
  worked.sum(stint => if stint.farm < farm { stint.sheep } else { 0 })
}

proof fn earlier_flocks_add_up(farms: [Workload], worked: [Stint], farm: Int) {
  require is_whole_run(farms, worked), 0 <= farm <= farms.size
  claim shorn_before(worked, farm) == sheep_before(farms, farm)

  if farm > 0 { earlier_flocks_add_up(farms, worked, farm - 1) }
}

// Whether a farm has been begun, or finished, can be told from the count of sheep alone.
proof fn count_says_if_begun(farms: [Workload], worked: [Stint], farm: Int, day: Int) {
  require is_whole_run(farms, worked), 0 <= farm < farms.size, farms[farm].sheep > 0
  claim (shorn_by(worked, day) > sheep_before(farms, farm))
    == any stint in worked { stint.farm == farm and stint.day <= day }

  earlier_flocks_add_up(farms, worked, farm)
}

proof fn count_says_if_unfinished(farms: [Workload], worked: [Stint], farm: Int, day: Int) {
  require is_whole_run(farms, worked), 0 <= farm < farms.size, farms[farm].sheep > 0
  claim (shorn_by(worked, day) < sheep_before(farms, farm + 1))
    == any stint in worked { stint.farm == farm and stint.day > day }

  earlier_flocks_add_up(farms, worked, farm + 1)
}

proof fn day_adds_up(worked: [Stint], day: Int) {
  claim shorn_by(worked, day) == shorn_by(worked, day - 1) + shorn_on(worked, day)
}

// A day's work includes a farm if the counts on either side of it overlap that farm's sheep.
proof fn count_says_where(farms: [Workload], worked: [Stint], farm: Int, day: Int) {
  require is_whole_run(farms, worked), 0 <= farm < farms.size, farms[farm].sheep > 0
  require shorn_on(worked, day) > 0
  require shorn_by(worked, day) > sheep_before(farms, farm)
  require shorn_by(worked, day - 1) < sheep_before(farms, farm + 1)
  claim any stint in worked { stint.farm == farm and stint.day == day }

  count_says_if_begun(farms, worked, farm, day)
  count_says_if_unfinished(farms, worked, farm, day - 1)
}

proof fn count_stays_in_run(farms: [Workload], worked: [Stint], day: Int) {
  require is_whole_run(farms, worked)
  claim shorn_by(worked, day) <= sheep_before(farms, farms.size)
  claim if every stint in worked { stint.day <= day } {
    shorn_by(worked, day) == sheep_before(farms, farms.size)
  }

  earlier_flocks_add_up(farms, worked, farms.size)
}

// The next sheep after a day's work is at the farm of the first later stint.
proof fn next_sheep_is_at(farms: [Workload], worked: [Stint], next: Int, day: Int) {
  require is_whole_run(farms, worked), 0 <= next < worked.size, worked[next].day > day
  require every i in 0..next { worked[i].day <= day }
  claim sheep_before(farms, worked[next].farm)
    <= shorn_by(worked, day)
    < sheep_before(farms, worked[next].farm + 1)

  earlier_flocks_add_up(farms, worked, worked[next].farm)
}

// Anyone who overtook the gang in one day would have to shear every sheep that it did that day, and
// the one that it had to leave.
proof fn is_not_overtaken(
  start: Day,
  farms: [Workload],
  rains: [Rain],
  worked: [Stint],
  other: [Stint],
  day: Int,
) {
  require is_whole_run(farms, worked), never_idle(start, farms, rains, worked)
  require is_allowed(start, farms, rains, other)
  require day >= start, shorn_by(other, day - 1) <= shorn_by(worked, day - 1)
  claim shorn_by(other, day) <= shorn_by(worked, day)

  day_adds_up(worked, day)
  count_stays_in_run(farms, worked, day)
  count_stays_in_run(farms, other, day)
  if shorn_by(other, day) > shorn_by(worked, day)
      and worked.find_where(stint => stint.day > day) is some(next) {
    next_sheep_is_at(farms, worked, next, day)
    count_says_where(farms, other, worked[next].farm, day)

    // The gang left that sheep because it was wet or a tally was reached, and so must anyone.
    prove has_to_wait(farms, rains, worked, worked[next].farm, day)
    prove every stint in worked {
      if stint.day == day { shorn_on(other, day) <= farms[stint.farm].daily_tally }
    } by {
      count_says_if_unfinished(farms, worked, stint.farm, day - 1)
      count_says_where(farms, other, stint.farm, day)
    }
  }
}

proof fn is_never_behind(
  start: Day,
  farms: [Workload],
  rains: [Rain],
  worked: [Stint],
  other: [Stint],
  day: Int,
) {
  require is_whole_run(farms, worked), never_idle(start, farms, rains, worked)
  require is_allowed(start, farms, rains, other)
  claim shorn_by(other, day) <= shorn_by(worked, day)
  decreases max(day - start + 1, 0)

  if day >= start {
    is_never_behind(start, farms, rains, worked, other, day - 1)
    is_not_overtaken(start, farms, rains, worked, other, day)
  }
}

proof fn dates_are_no_later(
  closed: [Stint],
  start: Day,
  farms: [Workload],
  rains: [Rain],
  worked: [Stint],
  other: [Stint],
  farm: Int,
  dates: Dates,
  other_dates: Dates,
) {
  require is_whole_run(farms, worked), never_idle(start, farms, rains, worked)
  require is_allowed(start, farms, rains, other)
  require are_dates_of(closed + worked, farm, dates),
    are_dates_of(closed + other, farm, other_dates)
  require 0 <= farm < farms.size
  claim dates.start <= other_dates.start and dates.finish <= other_dates.finish

  if farms[farm].sheep == 0 { return }

  is_never_behind(start, farms, rains, worked, other, other_dates.start)
  count_says_if_begun(farms, other, farm, other_dates.start)
  count_says_if_begun(farms, worked, farm, other_dates.start)

  is_never_behind(start, farms, rains, worked, other, other_dates.finish)
  count_says_if_unfinished(farms, other, farm, other_dates.finish)
  count_says_if_unfinished(farms, worked, farm, other_dates.finish)
}

// What's done in wetter weather could be done in drier weather too.
proof fn less_rain_is_no_later(drier: Run, wetter: Run) {
  require drier.plan == wetter.plan, drier.closed == wetter.closed
  require drier.dates() returns _, wetter.dates() returns _
  require every report in drier.reports {
    any other in wetter.reports { other.rain == report.rain }
  }

  claim are_no_later(drier.dates(), wetter.dates())

  spec start = drier.first_open_day()
  spec sooner = drier.dates()
  spec later = wetter.dates()
  prove is_allowed(start, drier.workloads(), drier.rains(), wetter.planned())
  prove every at, dates in sooner {
    dates.start <= later[at].start and dates.finish <= later[at].finish
  } by {
    dates_are_no_later(
      drier.closed.stints,
      start,
      drier.workloads(),
      drier.rains(),
      drier.planned(),
      wetter.planned(),
      at,
      dates,
      later[at],
    )
  }
}
