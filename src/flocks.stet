// Proves that a count loses no sheep and makes none up. Nothing here runs.
import ./closed { farms_finished, left_at }
import ./count { Count }
import ./plan { Farm }
import ./run { Run }
import ./schedule { Day, Stint, shorn_at }

// A new count only changes the flocks that it gives a `left` for, however many days it records.
pub proof fn count_keeps_other_flocks(run: Run, entered: Count, at: Size) {
  require entered.day >= run.first_open_day(), entered.day >= run.plan.start.day_number()
  require at < run.plan.farms.size
  require every shorn in entered.farms {
    shorn.farm < run.plan.farms.size and (shorn.farm != at or shorn.left is none)
  }

  claim if run.with_count(entered) returns after
      and run.flock_at(at) returns was
      and after.flock_at(at) returns now {
    now == was
  } by {
    spec earlier = run.work_before(entered.day)
    assumed_days_keep_flock(run, entered.day, at)
    counted_day_keeps_flock(
      earlier,
      entered,
      entered.stints_after(earlier, run.plan.farms),
      run.plan.farms,
      at,
    )
  }
}

// ## The proof

spec fn flock_after(worked: [Stint], at: Size, farm: Farm) -> Int {
  shorn_at(worked, at) + match worked.last() {
    some(last) if at < last.farm => 0
    some(last) if at == last.farm => last.left
    else => farm.flock
  }
}

proof fn assumed_days_keep_flock(run: Run, day: Day, at: Size) {
  require day >= run.first_open_day(), at < run.plan.farms.size
  require run.planned() returns _, run.work_before(day) returns _

  claim flock_after(run.work_before(day), at, run.plan.farms[at])
    == flock_after(run.closed.stints, at, run.plan.farms[at])

  spec planned = run.planned()
  spec kept = planned.find_where(stint => stint.day >= day) else planned.size
  prove planned[..kept].filter(stint => stint.day < day) == planned[..kept]
  prove planned[kept..].filter(stint => stint.day < day).is_empty()
  prove planned.filter(stint => stint.day < day) == planned[..kept]
  prove run.closed.stints.filter(stint => stint.day < day) == run.closed.stints
  prove run.work_before(day) == run.closed.stints + planned[..kept]
  prove shorn_at(run.work_before(day), at)
    == shorn_at(run.closed.stints, at) + shorn_at(planned[..kept], at)
  prove shorn_at(planned, at) == run.left_at(at)
  if kept > 0 {
    spec last = planned[kept - 1]
    prove shorn_at(planned, last.farm) > 0
    prove run.left_at(last.farm) > 0
    if at < last.farm {
      prove shorn_at(planned[kept..], at) == 0
      prove shorn_at(planned[..kept], at) == shorn_at(planned, at)
    } else if at > last.farm {
      prove shorn_at(planned[..kept], at) == 0
    } else {
      prove last.left == run.left_at(at) - shorn_at(planned[..kept], at)
    }
  }
}

proof fn counted_day_keeps_flock(
  earlier: [Stint],
  entered: Count,
  counted: [Stint],
  farms: [Farm],
  at: Size,
) {
  require at < farms.size, entered.can_follow(earlier, farms), counted.size == entered.farms.size
  require every i, stint in counted { entered.farms[i].is_recorded_by(stint, earlier, farms) }
  require every shorn in entered.farms { shorn.farm != at or shorn.left is none }

  claim flock_after(earlier + counted, at, farms[at]) == flock_after(earlier, at, farms[at])

  spec i = at - farms_finished(earlier)
  if 0 <= i < counted.size {
    prove shorn_at(counted[..i], at) == 0 and shorn_at(counted[i + 1..], at) == 0
  }
}
