// A run as it's stored. Its dates aren't stored, but worked out from the plan and the rain whenever
// they're needed, so they can't be out of date.
import error
import ./plan { Plan }
import ./schedule { Dates, Rain, Stint }

const max_reports = 1_000

// `revision` goes up by one with each change.
pub data Run { plan: Plan, reports: List<Report> = [], revision: Int = 0 }

// A report's `id` is the revision that it made.
pub data Report { id: Int, rain: Rain }

pub fn Run.stints(self) -> List<Stint> {
  // The gang is never sent to sheep that any of the run's reports left wet.
  claim every report in @reports {
    every stint in result {
      if report.rain.farms.has(stint.farm) {
        stint.day < report.rain.day or stint.day >= report.rain.day + 2
      }
    }
  }

  schedule.stints(@plan.start.day_number(), @plan.farms, @reports.map(report => report.rain))
}

// Each farm's dates, in the plan's order.
pub fn Run.dates(self) -> List<Dates> {
  worked = @stints()
  List.filled_by(@plan.farms.size, at => schedule.dates_at(worked, at))
}

pub fn Run.with_rain(self, take rain: Rain) -> Run {
  // A report is taken while there's room, and no earlier one is forgotten.
  claim succeeds == (@reports.size < 1_000)
  claim if succeeds {
    result.reports == @reports + [Report { id: result.revision, rain: old rain }]
  }

  if @reports.size >= max_reports {
    fail error.conflict("This run has 1,000 rain reports, which is the most that it can.")
  }

  revision = @revision + 1
  Run { plan: @plan, reports: @reports + [Report { id: revision, rain }], revision }
}

pub fn Run.report(self, id: Int) -> Report? { @reports.first_where(report => report.id == id) }

pub fn Run.without_report(self, id: Int) -> Run {
  Run { plan: @plan, reports: @reports.filter(report => report.id != id), revision: @revision + 1 }
}
