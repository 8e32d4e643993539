// A run as it's stored. Only its closed days are recorded. The rest are worked out from those, the
// plan and the rain whenever they're needed, so they can't be out of date.
import error
import ./closed { Closed }
import ./count { Count }
import ./plan { Email, Plan }
import ./schedule {
  Dates, Day, Rain, Stint, Workload, are_dates_of, in_order, never_idle, shorn_at, shorn_on,
}

const max_reports = 1_000
const max_counts = 1_000

// `revision` goes up by one with each change.
pub data Run {
  plan: Plan,
  reports: List<Report> = [],
  revision: Int = 0,
  closed: Closed = Closed(),

  // False if it was planned before the outbox kept histories, and hasn't been corrected since.
  has_mail_history: Bool = false,
}

// A report's `id` is the revision that it made.
pub data Report { id: Int, rain: Rain }

// The run with its flocks as they were booked, and no rain or counts. It has today's addresses.
pub fn Run.as_first_planned(self) -> Run {
  // The claims about corrections share this function with the code, so it needs one of its own.
  claim result.plan == @plan and result.reports.is_empty() and result.closed.count_days.is_empty()

  Run { plan: @plan }
}

// All of the run's work, closed and planned.
pub fn Run.stints(self) -> List<Stint> {
  claim if @has_counts_in_plan() {
    every stint in result {
      stint.farm < @plan.farms.size and stint.day >= @plan.start.day_number()
    }
  }

  claim in_order(result)
  claim every at in 0..@plan.farms.size {
    if @flock_at(at) returns flock { shorn_at(result, at) == flock }
  }

  @closed.stints + @planned()
}

// The work after the latest count.
pub fn Run.planned(self) -> List<Stint> {
  // The gang is never sent to sheep that any of the run's reports left wet.
  claim every report in @reports {
    every stint in result {
      if report.rain.farms.has(stint.farm) {
        stint.day < report.rain.day or stint.day >= report.rain.day + 2
      }
    }
  }

  // The schedule's other rules hold of this run's own start, farms and reports.
  claim every stint in result {
    stint.farm < @plan.farms.size and stint.day >= @first_open_day()
  }

  claim in_order(result)
  claim every at in 0..@plan.farms.size { shorn_at(result, at) == @left_at(at) }
  claim every stint in result {
    shorn_on(result, stint.day) <= @plan.farms[stint.farm].daily_tally
  }

  claim schedule.counts_down(@workloads(), result)
  claim never_idle(@first_open_day(), @workloads(), @rains(), result)

  schedule.stints(@first_open_day(), @workloads(), @reports.map(report => report.rain))
}

pub fn Run.workloads(self) -> List<Workload> {
  List.filled_by(@plan.farms.size, at => Workload {
    sheep: @left_at(at),
    daily_tally: @plan.farms[at].daily_tally,
  })
}

pub fn Run.first_open_day(self) -> Day {
  claim every counted in @closed.count_days { counted < result }
  claim result == @plan.start.day_number() and @closed.count_days.is_empty()
    or @closed.count_days.has(result - 1)

  latest = @closed.count_days.last() else return @plan.start.day_number()
  latest + 1
}

// How many farms are finished, which are the first ones in the plan.
pub fn Run.farms_finished(self) -> Int {
  claim every at in 0..@plan.farms.size { (at < result) == (@left_at(at) == 0) }

  closed.farms_finished(@closed.stints)
}

pub fn Run.left_at(self, at: Size) -> schedule.SheepLeft {
  closed.left_at(@closed.stints, at, @plan.farms[at])
}

pub fn Run.flock_at(self, at: Size) -> Int { closed.flock_at(@closed.stints, at, @plan.farms[at]) }

pub spec fn Run.rains(self) -> [Rain] { @reports.map(report => report.rain) }

// Each farm's dates, in the plan's order.
pub fn Run.dates(self) -> List<Dates> {
  claim result.size == @plan.farms.size
  claim every at, dates in result { are_dates_of(@stints(), at, dates) }

  worked = @stints()
  List.filled_by(@plan.farms.size, at => schedule.dates_at(worked, at))
}

pub fn Run.with_rain(self, take rain: Rain) -> Run {
  // A report is taken while there's room, and no earlier one is forgotten.
  claim succeeds == (@reports.size < 1_000)
  claim if succeeds {
    result.reports == @reports + [Report { id: result.revision, rain: old rain }]
  }

  claim if succeeds { result.plan == @plan and result.revision == @revision + 1 }
  claim if succeeds { result.closed == @closed }
  claim if succeeds and @has_ids_in_order() { result.has_ids_in_order() }

  if @reports.size >= max_reports {
    fail error.conflict("This run has 1,000 rain reports, which is the most that it can.")
  }

  revision = @revision + 1
  Run { ..self, reports: @reports + [Report { id: revision, rain }], revision }
}

pub fn Run.report(self, id: Int) -> Report? {
  claim (result is not none) == any report in @reports { report.id == id }
  claim if result is some(found) { found.id == id and @reports.has(found) }

  @reports.first_where(report => report.id == id)
}

pub fn Run.without_report(self, id: Int) -> Run {
  // That report goes, and every other stays.
  claim every report in @reports { result.reports.has(report) == (report.id != id) }
  claim every report in result.reports { @reports.has(report) }
  claim result.plan == @plan and result.closed == @closed and result.revision == @revision + 1
  claim if @has_ids_in_order() { result.has_ids_in_order() }

  Run { ..self, reports: @reports.filter(report => report.id != id), revision: @revision + 1 }
}

// A count for the latest count's day replaces it.
pub fn Run.with_count(self, entered: Count) -> Run {
  require entered.day >= @plan.start.day_number()
  require every shorn in entered.farms { shorn.farm < @plan.farms.size }

  // It becomes the latest count. Earlier days are as the board showed them, and its own is as
  // given.
  claim if succeeds {
    result.closed.count_days.last() == entered.day
      and result.closed.stints
        == @work_before(entered.day) + entered.stints_after(@work_before(entered.day), @plan.farms)
  }

  // It's never for a day that begins with every farm finished.
  claim if succeeds { result.has_work_as_latest_count_begins() }

  // A farm has as many sheep left as the count says.
  claim if succeeds {
    every shorn in entered.farms {
      if shorn.left is some(given) { result.left_at(shorn.farm) == given }
    }
  }

  // It's added to the counts or replaces the latest, and no other closed day changes.
  claim if succeeds {
    @closed.is_without_latest_of(result.closed) or result.closed.replaces_latest_of(@closed)
  }

  claim if succeeds {
    result.plan == @plan and result.reports == @reports and result.revision == @revision + 1
  }

  claim if succeeds and @has_counts_in_plan() { result.has_counts_in_plan() }

  if @closed.count_days.last() is some(latest) and entered.day < latest {
    fail error.conflict("There's a count for a later date. Withdraw that first.")
  }

  // A replaced count's earlier days are closed, so this keeps them as they were recorded.
  earlier = @work_before(entered.day)
  if closed.farms_finished(earlier) >= @plan.farms.size {
    fail error.conflict(
      "Every farm is finished before that day, so there's nothing to count. Check the date."
    )
  }

  counted = entered.stints_after(earlier, @plan.farms)
  spec days_work = counted
  worked = earlier + counted
  count.check_flocks(worked, @plan.farms)
  now_closed = @closed.up_to(entered.day, worked)
  if now_closed.count_days.size > max_counts {
    fail error.conflict("This run has 1,000 counts, which is the most that it can.")
  }

  proof closed.keeps_earlier_days(@closed, now_closed, entered.day, @planned(), days_work)
  Run { ..self, closed: now_closed, revision: @revision + 1 }
}

pub fn Run.work_before(self, day: Day) -> List<Stint> { @stints().filter(stint => stint.day < day) }

pub fn Run.without_count(self, day: Day) -> Run {
  claim succeeds == (@closed.count_days.last() == day)
  claim if succeeds { result.closed.is_without_latest_of(@closed) }
  claim if succeeds {
    result.plan == @plan and result.reports == @reports and result.revision == @revision + 1
  }

  claim if succeeds and @has_counts_in_plan() { result.has_counts_in_plan() }

  if not @closed.count_days.has(day) {
    fail error.not_found("This run has no count for that date.")
  }

  if @closed.count_days.last() != day {
    fail error.conflict("Only the latest count can be withdrawn.")
  }

  Run { ..self, closed: @closed.without_latest(), revision: @revision + 1 }
}

pub fn Run.with_email(self, at: Size, take email: Email) -> Run {
  require at < @plan.farms.size

  claim result.corrects(self, at) and result.plan.farms[at].email == old email

  var farms: List<plan.Farm> = copy @plan.farms
  farms[at].email = email
  Run { ..self, plan: Plan { ..@plan, farms }, revision: @revision + 1 }
}

pub proof fn correction_moves_nothing(was: Run, now: Run, at: Size) {
  require now.corrects(was, at)

  claim if was.stints() returns before and now.stints() returns after { after == before }

  claim if was.dates() returns before and now.dates() returns after { after == before }
}

// It's `other` after a correction of the farm at this position.
pub spec fn Run.corrects(self, other: Run, at: Int) -> Bool {
  @plan.corrects(other.plan, at)
    and @reports == other.reports
    and @closed == other.closed
    and @revision == other.revision + 1
}

// The closed days before the latest count's leave some farm with sheep to shear.
pub spec fn Run.has_work_as_latest_count_begins(self) -> Bool {
  latest = @closed.count_days.last() else return false
  last = @closed.stints.filter(stint => stint.day < latest).last() else return true
  last.left > 0 or last.farm + 1 < @plan.farms.size
}

// Reports' ids go up, and none is ahead of the revision. So an id names just one report.
pub spec fn Run.has_ids_in_order(self) -> Bool {
  every at, report in @reports {
    report.id <= @revision and every earlier in 0..at { @reports[earlier].id < report.id }
  }
}

// No count is before the run's start, or for a farm that it doesn't have.
pub spec fn Run.has_counts_in_plan(self) -> Bool {
  (every day in @closed.count_days { day >= @plan.start.day_number() })
    and every stint in @closed.stints {
      stint.farm < @plan.farms.size and stint.day >= @plan.start.day_number()
    }
}
