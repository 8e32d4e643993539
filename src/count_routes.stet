// The contractor's routes for entering what the gang really shore, and for taking back a count that
// was a mistake.
import error
import json { Json }
import server/http { Created, Reply, Request, Response, SignedIn }
import server/saved_state { Tx }
import server/verbs { Verbs }
import ./access { Viewer }
import ./board { Board }
import ./count { Count, Shorn }
import ./plan { Plan, RunDate, Sheep }
import ./revising { revise }
import ./run { Run }
import ./schedule { Day, SheepLeft }
import ./state { database, State }

pub fn add_routes(edit router: http.Router<Text>) {
  router.write("POST /runs/:id/counts", enter)
  router.write("DELETE /runs/:id/counts/:date", withdraw)
}

// `farms` has all of that day's work, by the numbers that are on the board.
pub data NewCount is Json { date: RunDate, farms: List<NewShorn> }
pub data NewShorn { number: Int, sheep: Sheep, left: SheepLeft? = none }
pub NewShorn is Json { null_is_none = false }

fn NewCount.to_count(self, planned: Plan) -> Count {
  claim succeeds
    == (@date.day_number() >= planned.start.day_number()
      and every shorn in @farms { 1 <= shorn.number <= planned.farms.size })
  claim if succeeds {
    result.day == @date.day_number()
      and result.farms.size == @farms.size
      and every i, shorn in result.farms {
        shorn.farm == @farms[i].number - 1
          and shorn.sheep == @farms[i].sheep
          and shorn.left == @farms[i].left
      }
  }

  if @date.day_number() < planned.start.day_number() {
    fail error.with_field(error.bad_request("can't be before the run's start"), "date")
  }

  if not @farms.all(shorn => 1 <= shorn.number <= planned.farms.size) {
    fail error.with_field(error.bad_request("must be numbers from this run's board"), "farms")
  }

  Count {
    day: @date.day_number(),
    farms: @farms.map(shorn => Shorn {
      farm: shorn.number - 1,
      sheep: shorn.sheep,
      left: shorn.left,
    }),
  }
}

fn enter(caller: SignedIn<Text>, request: Request, id: Str, new: NewCount) -> Response {
  database.write(request, caller, (state, tx) => {
    run = add_count(edit state, edit tx, access.writer_for(tx), id, new)
    Created(Board.of(id, run)).respond()
  })
}

// Returns the run as it's now saved.
pub fn add_count(edit state: State, edit tx: Tx, viewer: Viewer, id: Str, new: NewCount) -> Run {
  proved require viewer.contractor() == tx.user_id

  claim if succeeds {
    viewer.run_in(state, id) == result
      and viewer.run_in(old state, id) is some(was)
      and result == was.with_count(new.to_count(was.plan))
  }

  before = viewer.find_run(state, id)
  entered = new.to_count(before.plan)
  after = before.with_count(entered)
  revise(edit state, edit tx, id, before, after, :count(entered.day))
  after
}

fn withdraw(caller: SignedIn<Text>, request: Request, id: Str, date: RunDate) -> Response {
  database.write(request, caller, (state, tx) => {
    run = remove_count(edit state, edit tx, access.writer_for(tx), id, date.day_number())
    http.json_of(200, Board.of(id, run))
  })
}

// Returns the run as it's now saved.
pub fn remove_count(edit state: State, edit tx: Tx, viewer: Viewer, id: Str, day: Day) -> Run {
  proved require viewer.contractor() == tx.user_id

  // The latest count can always be withdrawn, and no other.
  claim succeeds
    == (viewer.run_in(old state, id) is some(was) and was.closed.count_days.last() == day)
  claim if succeeds {
    viewer.run_in(state, id) == result
      and viewer.run_in(old state, id) is some(was)
      and result.closed.is_without_latest_of(was.closed)
  }

  before = viewer.find_run(state, id)
  after = before.without_count(day)
  revise(edit state, edit tx, id, before, after, :withdrawn_count(day))
  after
}
