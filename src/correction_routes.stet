// The contractor's route for correcting a farmer's address.
import error
import json { Json }
import server/http { Request, Response, SignedIn }
import server/saved_state { Tx }
import server/verbs { Verbs }
import ./access { Viewer }
import ./board { Board }
import ./letter_rules { gives_up_address, is_letter_for_correction, tells_farm_if_moved }
import ./outbox { Outbox }
import ./plan { Email }
import ./revising { revise }
import ./run { Run }
import ./state { database, State }
import ./store_keys { LetterKey, run_of }

pub fn add_routes(edit router: http.Router<Text>) {
  router.write("PUT /runs/:id/farms/:number/email", correct)
}

data NewAddress is Json { email: Email }

fn correct(
  caller: SignedIn<Text>,
  request: Request,
  id: Str,
  number: Int,
  new: NewAddress,
) -> Response {
  database.write(request, caller, (state, tx) => {
    run = correct_address(edit state, edit tx, access.writer_for(tx), id, number, new.email)
    http.json_of(200, Board.of(id, run))
  })
}

// Returns the run as it's now saved.
pub fn correct_address(
  edit state: State,
  edit tx: Tx,
  viewer: Viewer,
  id: Str,
  number: Int,
  email: Email,
) -> Run {
  proved require viewer.contractor() == tx.user_id

  // Any farm of the contractor's runs can be corrected, and only its address changes.
  claim succeeds
    == (viewer.run_in(old state, id) is some(was) and 1 <= number <= was.plan.farms.size)
  claim if succeeds {
    viewer.run_in(state, id) == result
      and viewer.run_in(old state, id) is some(was)
      and result.corrects(was, number - 1)
      and result.plan.farms[number - 1].email == email
      and result.has_mail_history
      and if was.dates() returns old_dates and result.dates() returns dates { dates == old_dates }
  }

  // **Its farmer is told** if the farm is unfinished and has moved, even at the same address.
  claim if succeeds {
    tells_farm_if_moved(
      (old state).outbox,
      state.outbox,
      (tx.user_id, id),
      result.as_first_planned(),
      result,
      number - 1,
    )
  }

  // No other letter is added, none is lost, and one is only passed on from an address that has left
  // its run.
  claim every key: LetterKey {
    match ((old state).outbox.row(key), state.outbox.row(key)) {
      (some(was), some(now)) => now.is_as(was)
        or (succeeds
          and run_of(key) == (tx.user_id, id)
          and now.passes_on(was, email, tx.now)
          and viewer.run_in(old state, id) is some(earlier)
          and gives_up_address(earlier.plan, result.plan, was.letter.to, email))
      (none, some(now)) => succeeds
        and run_of(key) == (tx.user_id, id)
        and is_letter_for_correction(key, now, result, number - 1)
      (was, none) => was is none
    }
  }

  // **Nothing is left behind** at an address that has left the run, unless it's overtaken.
  claim if succeeds and viewer.run_in(old state, id) is some(earlier) and earlier.has_mail_history {
    every key: LetterKey {
      if run_of(key) == (tx.user_id, id)
          and (old state).outbox.row(key) is some(was)
          and gives_up_address(earlier.plan, result.plan, was.letter.to, email) {
        state.outbox.row(key) is some(now)
          and if (old state).outbox.is_overtaken(key, was.letter.to, email) {
            now.is_as(was)
          } else {
            now.passes_on(was, email, tx.now)
          }
      }
    }
  }

  claim state.runs.differs_only_at(old state.runs, (tx.user_id, id))
  claim identical(state.links, old state.links)
    and tx.user_id == old tx.user_id
    and tx.now == old tx.now

  found = viewer.find_run(state, id)
  if not (1 <= number <= found.plan.farms.size) {
    fail error.not_found("This run has no farm with that number.")
  }

  at: Size = number - 1
  spec stored = found
  before = with_mail_history(edit state.outbox, tx, id, found)
  after = before.with_email(at, email)
  proof run.correction_moves_nothing(stored, after, at)
  mistake = before.plan.farms[at].email
  if not after.plan.has_farmer(mistake) {
    state.outbox.pass_on(edit tx, id, mistake, email, after.revision)
  }

  revise(edit state, edit tx, id, before, after, :correction(at))
  after
}

// ## Runs from before histories were kept

// Upgrades such a run, and returns any other as it is. Only a correction goes by the histories, so
// this can wait for a run's first.
fn with_mail_history(edit outbox: Outbox, tx: Tx, id: Str, take found: Run) -> Run {
  claim result == Run { ..old found, has_mail_history: true }

  if found.has_mail_history { return found }
  for farm in found.plan.farms { outbox.assume_history(tx, id, farm.email, found.revision) }
  Run { ..found, has_mail_history: true }
}
