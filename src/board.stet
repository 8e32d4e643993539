// A run as its contractor sees it. Here farms are numbered from 1, and days are dates.
import json { Json }
import time { Date }
import ./closed { Closed, Status }
import ./run { Report, Run }
import ./schedule { Dates, Day, Stint, are_dates_of, shorn_at }

pub data Board is Json {
  id: Text,
  name: Text,
  revision: Int,
  farms: List<FarmLine>,
  rain: List<RainLine>,
  counts: List<CountLine>,
}

pub data FarmLine {
  number: Int,
  name: Text,
  email: Text,
  flock: Int,
  daily_tally: Int,
  start: Date,
  finish: Date,
  days: List<DayLine>,
}

pub data DayLine { date: Date, sheep: Int, status: Status }
pub data RainLine { id: Int, date: Date, farms: List<Int> }
pub data CountLine { date: Date, farms: List<ShornLine> }
pub data ShornLine { number: Int, sheep: Int, left: Int }

pub fn Board.of(id: Str, run: Run) -> Board {
  // The board has the run's farms in their planned order, with the dates that the emails give.
  claim result.id == id and result.name == run.plan.name and result.revision == run.revision
  claim result.farms.size == run.plan.farms.size
  claim every at, line in result.farms { line.number == at + 1 and line.is_for(run, at) }

  claim every at, line in result.farms { are_dates_of(run.stints(), at, line.dates()) }

  // Until there's a count, each flock is as it was booked.
  claim if run.closed.count_days.is_empty() {
    every at, line in result.farms { line.flock == run.plan.farms[at].flock }
  }

  // A day is counted if it has a count, planned if it's after them all, and otherwise assumed.
  claim every line in result.farms {
    every day in line.days { day.status == run.closed.status_of(day.date.day_number()) }
  }

  // It lists every report and every count.
  claim result.rain.size == run.reports.size
  claim every at, line in result.rain { line.is_for(run.reports[at]) }
  claim result.counts.size == run.closed.count_days.size
  claim every at, line in result.counts { line.date.day_number() == run.closed.count_days[at] }

  // Nothing else goes into its lines, so a correction changes no other part of them.
  claim every at, line in result.farms { line.days == days_at(at, run.stints(), run.closed) }
  claim every at, line in result.counts {
    line == CountLine.of(run.closed.count_days[at], run.closed.stints)
  }

  // The rest are the rules as someone would check them who had only the board.
  // **Dry sheep.**
  claim every rain in result.rain {
    every line in result.farms {
      every day in line.days {
        if day.status is :planned and rain.farms.has(line.number) {
          day.date.day_number() < rain.date.day_number()
            or day.date.day_number() >= rain.date.day_number() + 2
        }
      }
    }
  }

  // **Planned order.**
  claim every later, line in result.farms {
    every earlier in 0..later {
      result.farms[earlier].finish.day_number() <= line.start.day_number()
    }
  }

  // **Every sheep once,** on days that run from the farm's start to its finish.
  claim every line in result.farms { line.days.sum(day => day.sheep) == line.flock }
  claim every line in result.farms { line.spans_its_days() }

  // **The tally.**
  claim every line in result.farms {
    every day in line.days {
      if day.status is :planned {
        sheep_on(result.farms, day.date.day_number()) <= line.daily_tally
      }
    }
  }

  worked = run.stints()
  var farms = List<FarmLine>()
  for at in 0..run.plan.farms.size {
    invariant farms.size == at
    invariant every i, line in farms { line.shows(run, i, worked) }
    invariant every day: Day {
      sheep_on(farms, day)
        == worked.sum(stint => if stint.day == day and stint.farm < at { stint.sheep } else { 0 })
    }

    farms.push(FarmLine.of(run, at, worked))
  }

  rain = run.reports.map(report => RainLine {
    id: report.id,
    date: Date.from_day_number(report.rain.day),
    farms: report.rain.farms.map(at => at + 1),
  })

  counts = run.closed.count_days.map(day => CountLine.of(day, run.closed.stints))
  prove every stint in worked {
    if run.closed.status_of(stint.day) is :planned {
      schedule.shorn_on(worked, stint.day) <= run.plan.farms[stint.farm].daily_tally
    }
  } by {
    prove every other in run.closed.stints { other.day < stint.day }
    prove schedule.shorn_on(run.closed.stints, stint.day) == 0
  }

  prove every stint in worked {
    if run.closed.status_of(stint.day) is :planned {
      every report in run.reports {
        if report.rain.farms.has(stint.farm) {
          stint.day < report.rain.day or stint.day >= report.rain.day + 2
        }
      }
    }
  }

  prove every line in rain {
    every stint in worked {
      if run.closed.status_of(stint.day) is :planned and line.farms.has(stint.farm + 1) {
        stint.day < line.date.day_number() or stint.day >= line.date.day_number() + 2
      }
    }
  }

  prove every day: Day { sheep_on(farms, day) <= schedule.shorn_on(worked, day) }
  Board { id, name: run.plan.name, revision: run.revision, farms, rain, counts }
}

fn CountLine.of(day: Day, worked: [Stint]) -> CountLine {
  CountLine {
    date: Date.from_day_number(day),
    farms: worked
      .filter(stint => stint.day == day)
      .map(stint => ShornLine { number: stint.farm + 1, sheep: stint.sheep, left: stint.left }),
  }
}

fn FarmLine.of(run: Run, at: Size, worked: [Stint]) -> FarmLine {
  claim result.shows(run, at, worked) and result.days == days_at(at, worked, run.closed)
  claim every day: Day {
    result.sheep_on(day)
      == worked.sum(stint => if stint.day == day and stint.farm == at { stint.sheep } else { 0 })
  }

  farm = run.plan.farms[at]
  dates = schedule.dates_at(worked, at)
  stints = worked.filter(stint => stint.farm == at)
  days = stints.map(stint => DayLine {
    date: Date.from_day_number(stint.day),
    sheep: stint.sheep,
    status: run.closed.status_of(stint.day),
  })

  prove every i, line in days {
    line.date.day_number() == stints[i].day and line.sheep == stints[i].sheep
  }

  prove every day: Day {
    days.sum(line => if line.date.day_number() == day { line.sheep } else { 0 })
      == schedule.shorn_on(stints, day)
  }

  FarmLine {
    number: at + 1,
    name: farm.name,
    email: farm.email,
    flock: run.flock_at(at),
    daily_tally: farm.daily_tally,
    start: Date.from_day_number(dates.start),
    finish: Date.from_day_number(dates.finish),
    days,
  }
}

// **Nothing else changes.** After a correction, the board differs in just that farm's address and
// the revision.
pub proof fn correction_keeps_board(id: Str, was: Run, now: Run, at: Size) {
  require now.corrects(was, at)

  claim if Board.of(id, was) returns before and Board.of(id, now) returns after {
    after.id == before.id
      and after.name == before.name
      and after.revision == before.revision + 1
      and after.rain == before.rain
      and after.counts == before.counts
      and after.farms.size == before.farms.size
      and every i, line in after.farms {
        line == FarmLine { ..before.farms[i], email: line.email }
          and (line.email == before.farms[i].email or i == at)
      }
  }

  run.correction_moves_nothing(was, now, at)
}

// ## The terms that the claims use

spec fn FarmLine.is_for(self, run: Run, at: Size) -> Bool {
  farm = run.plan.farms.get(at) else return false
  @name == farm.name
    and @email == farm.email
    and @flock == run.flock_at(at)
    and @daily_tally == farm.daily_tally
}

spec fn RainLine.is_for(self, report: Report) -> Bool {
  @id == report.id
    and @date.day_number() == report.rain.day
    and @farms.size == report.rain.farms.size
    and every i, number in @farms { number == report.rain.farms[i] + 1 }
}

spec fn FarmLine.spans_its_days(self) -> Bool {
  (every day in @days {
    @start.day_number() <= day.date.day_number() <= @finish.day_number()
  })
    and (any day in @days { day.date == @start })
    and (any day in @days { day.date == @finish })
}

spec fn days_at(at: Size, worked: [Stint], record: Closed) -> [DayLine] {
  opaque

  worked.filter(stint => stint.farm == at).map(stint => DayLine {
    date: Date.from_day_number(stint.day),
    sheep: stint.sheep,
    status: record.status_of(stint.day),
  })
}

spec fn FarmLine.dates(self) -> Dates {
  Dates { start: @start.day_number(), finish: @finish.day_number() }
}

spec fn FarmLine.shows(self, run: Run, at: Size, worked: [Stint]) -> Bool {
  @number == at + 1
    and @is_for(run, at)
    and are_dates_of(worked, at, @dates())
    and @spans_its_days()
    and @days.sum(day => day.sheep) == shorn_at(worked, at)
    and every day in @days {
      day.status == run.closed.status_of(day.date.day_number())
        and any stint in worked { stint.farm == at and stint.day == day.date.day_number() }
    }
}

spec fn FarmLine.sheep_on(self, day_number: Int) -> Int {
  @days.sum(day => if day.date.day_number() == day_number { day.sheep } else { 0 })
}

spec fn sheep_on(farms: [FarmLine], day_number: Int) -> Int {
  farms.sum(line => line.sheep_on(day_number))
}
