// The contractor's route for entering rain.
import error
import json { Json }
import server/http { Created, Reply, Request, Response, SignedIn }
import server/private_rows { Private }
import server/verbs { Verbs }
import ./access
import ./board { Board }
import ./letters
import ./plan { Plan, RunDate }
import ./schedule { Rain }
import ./state { database }

pub fn add_routes(edit router: http.Router<Text>) { router.write("POST /runs/:id/rain", report) }

// `farms` has the numbers that are on the board. If it's left out, it rained at every farm.
data NewReport { date: RunDate, farms: List<Int>? = none }
NewReport is Json { null_is_none = false }

fn NewReport.to_rain(self, planned: Plan) -> Rain {
  all_farms = List.filled_by(planned.farms.size, at => Size(at))
  numbers = @farms else return Rain { day: @date.day_number(), farms: all_farms }
  if numbers.is_empty() or not numbers.all(number => 1 <= number <= planned.farms.size) {
    fail error.with_field(error.bad_request("farms must be numbers from this run's board"), "farms")
  }

  Rain { day: @date.day_number(), farms: all_farms.filter(at => numbers.has(at + 1)) }
}

fn report(caller: SignedIn<Text>, request: Request, id: Str, new: NewReport) -> Response {
  database.write(request, caller, (state, tx) => {
    viewer = access.writer_for(tx)
    before = viewer.find_run(state, id)
    rain = new.to_rain(before.plan)
    after = before.with_rain(rain)

    // The letters are saved in the same change as the report, so a crash keeps both or neither.
    state.runs.put(viewer.key(id), Private(tx.user_id, after))
    for letter in letters.for_change(before, after, rain.day) {
      state.outbox.post(edit tx, id, after.revision, letter)
    }

    Created(Board.of(id, after)).respond()
  })
}
