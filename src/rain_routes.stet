// The contractor's routes for entering rain, and for taking back a report that was a mistake.
import error
import json { Json }
import server/http { Created, Reply, Request, Response, SignedIn }
import server/saved_state { Tx }
import server/verbs { Verbs }
import ./access { Viewer }
import ./board { Board }
import ./plan { Plan, RunDate }
import ./revising { revise }
import ./run { Run }
import ./schedule { Rain }
import ./state { database, State }

pub fn add_routes(edit router: http.Router<Text>) {
  router.write("POST /runs/:id/rain", report)
  router.write("DELETE /runs/:id/rain/:report_id", withdraw)
}

// `farms` has the numbers that are on the board. If it's left out, it rained at every farm.
pub data NewReport { date: RunDate, farms: List<Int>? = none }
pub NewReport is Json { null_is_none = false }

fn NewReport.to_rain(self, planned: Plan) -> Rain {
  claim succeeds == @is_valid_for(planned)
  claim if succeeds { @describes(result, planned) }

  all_farms = List.filled_by(planned.farms.size, at => Size(at))
  numbers = @farms else return Rain { day: @date.day_number(), farms: all_farms }
  if numbers.is_empty() or not numbers.all(number => 1 <= number <= planned.farms.size) {
    fail error.with_field(error.bad_request("must be numbers from this run's board"), "farms")
  }

  Rain { day: @date.day_number(), farms: all_farms.filter(at => numbers.has(at + 1)) }
}

fn report(caller: SignedIn<Text>, request: Request, id: Str, new: NewReport) -> Response {
  database.write(request, caller, (state, tx) => {
    run = add_report(edit state, edit tx, access.writer_for(tx), id, new)
    Created(Board.of(id, run)).respond()
  })
}

// Returns the run as it's now saved.
pub fn add_report(edit state: State, edit tx: Tx, viewer: Viewer, id: Str, new: NewReport) -> Run {
  proved require viewer.contractor() == tx.user_id

  // A valid report for one of the contractor's runs is taken while there's room, and saved as
  // given.
  claim succeeds
    == (viewer.run_in(old state, id) is some(was)
      and new.is_valid_for(was.plan)
      and was.reports.size < 1_000)
  claim if succeeds {
    viewer.run_in(state, id) == result
      and result.reports.last() is some(last)
      and new.describes(last.rain, result.plan)
      and viewer.run_in(old state, id) is some(was)
      and result.reports == was.reports + [last]
  }

  before = viewer.find_run(state, id)
  rain = new.to_rain(before.plan)
  after = before.with_rain(rain)
  revise(edit state, edit tx, id, before, after, :rain(rain.day))
  after
}

fn withdraw(caller: SignedIn<Text>, request: Request, id: Str, report_id: Int) -> Response {
  database.write(request, caller, (state, tx) => {
    run = remove_report(edit state, edit tx, access.writer_for(tx), id, report_id)
    http.json_of(200, Board.of(id, run))
  })
}

// Returns the run as it's now saved.
pub fn remove_report(
  edit state: State,
  edit tx: Tx,
  viewer: Viewer,
  id: Str,
  report_id: Int,
) -> Run {
  proved require viewer.contractor() == tx.user_id

  // Any of the run's reports can be withdrawn, and no other goes with it.
  claim succeeds
    == (viewer.run_in(old state, id) is some(was)
      and any each in was.reports { each.id == report_id })
  claim if succeeds {
    viewer.run_in(state, id) == result
      and viewer.run_in(old state, id) is some(was)
      and result.reports == was.reports.filter(each => each.id != report_id)
  }

  before = viewer.find_run(state, id)
  mistake = error.found(before.report(report_id))
  after = before.without_report(report_id)
  revise(edit state, edit tx, id, before, after, :withdrawn_report(mistake.rain.day))
  after
}

// ## The terms that the claims use

spec fn NewReport.is_valid_for(self, planned: Plan) -> Bool {
  numbers = @farms else return true
  numbers.size > 0 and every number in numbers { 1 <= number <= planned.farms.size }
}

spec fn NewReport.describes(self, rain: Rain, planned: Plan) -> Bool {
  rain.day == @date.day_number() and every at: Size {
    rain.farms.has(at) == match @farms {
      some(numbers) => numbers.has(at + 1)
      none => at < planned.farms.size
    }
  }
}
