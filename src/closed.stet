// The days of a run that its counts have closed. They're a record, so rain can't change them.
import server/store
import ./plan { Farm }
import ./schedule { Day, SheepLeft, Stint }

// `stints` has all the work up to the latest count. What's on one of the `count_days` was counted,
// and the rest was recorded from the board.
pub type Closed { pub readonly count_days: List<Day> = [], pub readonly stints: List<Stint> = [] }
  claim every i in 1..@count_days.size { @count_days[i - 1] < @count_days[i] }
  claim every i in 1..@stints.size {
    @stints[i - 1].farm <= @stints[i].farm and @stints[i - 1].day <= @stints[i].day
  }
  claim every stint in @stints { @count_days.last() is some(latest) and stint.day <= latest }

pub Closed is store.Row

pub fn Closed.new() -> Closed { Closed {} }

pub type Status = counted | assumed | planned

pub fn Closed.status_of(self, day: Day) -> Status {
  claim never panics
  claim (result is :counted) == @count_days.has(day)
  claim (result is :planned) == every counted in @count_days { counted < day }

  match @count_days.first_where(counted => counted >= day) {
    some(closing) => if closing == day { :counted } else { :assumed }
    none => :planned
  }
}

// Closes `day`, in place of any count that it has. `worked` is all of the run's work up to its end.
pub fn Closed.up_to(self, day: Day, take worked: List<Stint>) -> Closed {
  proved require schedule.in_order(worked) and every stint in worked { stint.day <= day }

  claim result.count_days == @count_days.filter(earlier => earlier < day) + [day]
  claim result.count_days.last() == day and result.stints == old worked

  Closed { count_days: @count_days.filter(earlier => earlier < day) + [day], stints: worked }
}

pub fn Closed.without_latest(self) -> Closed {
  require not @count_days.is_empty()

  claim result.is_without_latest_of(self)

  count_days = copy @count_days[..@count_days.size - 1]
  latest = count_days.last() else return Closed {}
  Closed { count_days, stints: @stints.filter(stint => stint.day <= latest) }
}

// How many farms are finished after this work. They're always the first ones in the plan.
pub fn farms_finished(worked: [Stint]) -> Int {
  last = worked.last() else return 0
  if last.left == 0 { last.farm + 1 } else { last.farm }
}

// How many sheep the farm at this position still has to shear after this work.
pub fn left_at(worked: [Stint], at: Size, farm: Farm) -> SheepLeft {
  match worked.last() {
    some(last) if at < last.farm => 0
    some(last) if at == last.farm => last.left
    else => farm.flock
  }
}

// Its shorn sheep plus those left, which a count may have made more or fewer than were booked.
pub fn flock_at(worked: [Stint], at: Size, farm: Farm) -> Int {
  claim result == schedule.shorn_at(worked, at) + left_at(worked, at, farm)

  worked.sum(stint => if stint.farm == at { Int(stint.sheep) } else { 0 })
    + left_at(worked, at, farm)
}

// ## The terms that the claims use

// It has the same counts but the latest, and the same work on the days that those closed.
pub spec fn Closed.is_without_latest_of(self, fuller: Closed) -> Bool {
  fuller.count_days.size > 0
    and @count_days == fuller.count_days[..fuller.count_days.size - 1]
    and match @count_days.last() {
      some(latest) => @stints == fuller.stints.filter(stint => stint.day <= latest)
      none => @stints.is_empty()
    }
}

// It has the same counts, and the same work before the latest one's day.
pub spec fn Closed.replaces_latest_of(self, other: Closed) -> Bool {
  @count_days == other.count_days
    and @count_days.last() is some(latest)
    and @stints.filter(stint => stint.day < latest)
      == other.stints.filter(stint => stint.day < latest)
}

// Closing a later day only adds to the record, and closing the latest again only changes that day.
pub proof fn keeps_earlier_days(
  was: Closed,
  now: Closed,
  day: Day,
  planned: [Stint],
  counted: [Stint],
) {
  require every closing in was.count_days {
    closing <= day and every stint in planned { stint.day > closing }
  }

  require every stint in counted { stint.day == day }
  require now.count_days == was.count_days.filter(earlier => earlier < day) + [day]
  require now.stints == (was.stints + planned).filter(stint => stint.day < day) + counted

  claim was.is_without_latest_of(now) or now.replaces_latest_of(was)

  is_in_order(was)
  spec earlier_work = (was.stints + planned).filter(stint => stint.day < day)
  if was.count_days.last() == day {
    prove was.count_days.filter(earlier => earlier < day)
      == was.count_days[..was.count_days.size - 1]
    prove earlier_work == was.stints.filter(stint => stint.day < day)
    prove now.stints.filter(stint => stint.day < day) == earlier_work
  } else {
    prove was.count_days.filter(earlier => earlier < day) == was.count_days
    prove earlier_work == was.stints + planned.filter(stint => stint.day < day)
    if was.count_days.last() is some(latest) {
      prove was.stints.filter(stint => stint.day <= latest) == was.stints
      prove earlier_work.filter(stint => stint.day <= latest) == was.stints
      prove counted.filter(stint => stint.day <= latest).is_empty()
    }
  }
}

pub proof fn is_in_order(record: Closed) {
  claim schedule.in_order(record.stints)
  claim every j, later in record.count_days {
    every i in 0..j { record.count_days[i] < later }
  }
}
