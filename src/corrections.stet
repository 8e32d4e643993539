// The contractor's route for correcting a farmer's address.
import error
import json { Json }
import server/http { Request, Response, SignedIn }
import server/private_rows { Private }
import server/saved_state { Tx }
import server/verbs { Verbs }
import ./access { Viewer }
import ./board { Board }
import ./plan { Email }
import ./run { Run }
import ./state { database, State }

pub fn add_routes(edit router: http.Router<Text>) {
  router.write("PUT /runs/:id/farms/:number/email", correct)
}

data NewAddress is Json { email: Email }

fn correct(
  caller: SignedIn<Text>,
  request: Request,
  id: Str,
  number: Int,
  new: NewAddress,
) -> Response {
  database.write(request, caller, (state, tx) => {
    run = correct_address(edit state, edit tx, access.writer_for(tx), id, number, new.email)
    http.json_of(200, Board.of(id, run))
  })
}

// Returns the run as it's now saved. No dates move, so there are no letters to write.
pub fn correct_address(
  edit state: State,
  edit tx: Tx,
  viewer: Viewer,
  id: Str,
  number: Int,
  email: Email,
) -> Run {
  proved require viewer.contractor() == tx.user_id

  before = viewer.find_run(state, id)
  if not (1 <= number <= before.plan.farms.size) {
    fail error.not_found("This run has no farm with that number.")
  }

  if not before.has_mail_history {
    for farm in before.plan.farms {
      state.outbox.assume_history(tx, id, farm.email, before.revision)
    }
  }

  after = Run { ..before.with_email(number - 1, email), has_mail_history: true }
  state.runs.put((tx.user_id, id), Private(tx.user_id, after))
  mistake = before.plan.farms[number - 1].email
  if not after.plan.has_farmer(mistake) {
    state.outbox.pass_on(edit tx, id, mistake, email, after.revision)
  }

  after
}
