// A run as it's stored. Its dates aren't stored, but worked out from the plan and the rain whenever
// they're needed, so they can't be out of date.
import error
import ./plan { Plan }
import ./schedule {
  Dates, Rain, Stint, Workload, are_dates_of, in_order, never_idle, shorn_at, shorn_on,
}

const max_reports = 1_000

// `revision` goes up by one with each change.
pub data Run { plan: Plan, reports: List<Report> = [], revision: Int = 0 }

// A report's `id` is the revision that it made.
pub data Report { id: Int, rain: Rain }

pub fn Run.stints(self) -> List<Stint> {
  // The gang is never sent to sheep that any of the run's reports left wet.
  claim every report in @reports {
    every stint in result {
      if report.rain.farms.has(stint.farm) {
        stint.day < report.rain.day or stint.day >= report.rain.day + 2
      }
    }
  }

  // The schedule's other rules hold of this run's own start, farms and reports.
  claim every stint in result {
    stint.farm < @plan.farms.size and stint.day >= @plan.start.day_number()
  }

  claim in_order(result)
  claim every at, farm in @plan.farms { shorn_at(result, at) == farm.flock }
  claim every stint in result {
    shorn_on(result, stint.day) <= @plan.farms[stint.farm].daily_tally
  }

  claim never_idle(@plan.start.day_number(), @workloads(), @rains(), result)

  schedule.stints(@plan.start.day_number(), @workloads(), @reports.map(report => report.rain))
}

pub fn Run.workloads(self) -> List<Workload> {
  @plan.farms.map(farm => Workload { sheep: farm.flock, daily_tally: farm.daily_tally })
}

pub spec fn Run.rains(self) -> [Rain] { @reports.map(report => report.rain) }

// Each farm's dates, in the plan's order.
pub fn Run.dates(self) -> List<Dates> {
  claim result.size == @plan.farms.size
  claim every at, dates in result { are_dates_of(@stints(), at, dates) }

  worked = @stints()
  List.filled_by(@plan.farms.size, at => schedule.dates_at(worked, at))
}

pub fn Run.with_rain(self, take rain: Rain) -> Run {
  // A report is taken while there's room, and no earlier one is forgotten.
  claim succeeds == (@reports.size < 1_000)
  claim if succeeds {
    result.reports == @reports + [Report { id: result.revision, rain: old rain }]
  }

  claim if succeeds { result.plan == @plan and result.revision == @revision + 1 }
  claim if succeeds and @has_ids_in_order() { result.has_ids_in_order() }

  if @reports.size >= max_reports {
    fail error.conflict("This run has 1,000 rain reports, which is the most that it can.")
  }

  revision = @revision + 1
  Run { plan: @plan, reports: @reports + [Report { id: revision, rain }], revision }
}

pub fn Run.report(self, id: Int) -> Report? {
  claim (result is not none) == any report in @reports { report.id == id }
  claim if result is some(found) { found.id == id and @reports.has(found) }

  @reports.first_where(report => report.id == id)
}

pub fn Run.without_report(self, id: Int) -> Run {
  // That report goes, and every other stays.
  claim every report in @reports { result.reports.has(report) == (report.id != id) }
  claim every report in result.reports { @reports.has(report) }
  claim result.plan == @plan and result.revision == @revision + 1
  claim if @has_ids_in_order() { result.has_ids_in_order() }

  Run { plan: @plan, reports: @reports.filter(report => report.id != id), revision: @revision + 1 }
}

// Reports' ids go up, and none is ahead of the revision. So an id names just one report.
pub spec fn Run.has_ids_in_order(self) -> Bool {
  every at, report in @reports {
    report.id <= @revision and every earlier in 0..at { @reports[earlier].id < report.id }
  }
}
