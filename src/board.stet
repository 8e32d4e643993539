// A run as its contractor sees it. Here farms are numbered from 1, and days are dates.
import json { Json }
import time { Date }
import ./run { Run }
import ./schedule

pub data Board is Json {
  id: Text,
  name: Text,
  revision: Int,
  farms: List<FarmLine>,
  rain: List<RainLine>,
}

pub data FarmLine {
  number: Int,
  name: Text,
  email: Text,
  flock: Int,
  daily_tally: Int,
  start: Date,
  finish: Date,
  days: List<DayLine>,
}

pub data DayLine { date: Date, sheep: Int }
pub data RainLine { id: Int, date: Date, farms: List<Int> }

pub fn Board.of(id: Str, run: Run) -> Board {
  worked = run.stints()
  var farms = List<FarmLine>()
  for at, farm in run.plan.farms {
    dates = schedule.dates_at(worked, at)
    farms.push(FarmLine {
      number: at + 1,
      name: farm.name,
      email: farm.email,
      flock: farm.flock,
      daily_tally: farm.daily_tally,
      start: Date.from_day_number(dates.start),
      finish: Date.from_day_number(dates.finish),
      days: worked
        .filter(stint => stint.farm == at)
        .map(stint => DayLine { date: Date.from_day_number(stint.day), sheep: stint.sheep }),
    })
  }

  rain = run.reports.map(report => RainLine {
    id: report.id,
    date: Date.from_day_number(report.rain.day),
    farms: report.rain.farms.map(at => at + 1),
  })

  Board { id, name: run.plan.name, revision: run.revision, farms, rain }
}
