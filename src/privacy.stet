// Proves that what a contractor is told about a run depends on their own runs alone. Nothing calls
// this code. The two paged lists can't be compared in this way, so `run_routes.list_for` and
// `Viewer.unsent_letters` have claims about their items. `Outbox.clear_failed` has one about its
// count, which depends on letters and not runs. privacy.tests compares the rest.
import error
import server/http
import server/saved_state { Tx }
import ./access { Viewer }
import ./correction_routes
import ./count_routes { NewCount }
import ./plan { Email }
import ./rain_routes { NewReport }
import ./run { Run }
import ./run_routes
import ./schedule { Day }
import ./state { State }
import ./truck_routes

type Outcome<T> = replied(T) | refused(error.Error)

fn outcome<T>(reply: fn() -> T fails error.Error) -> Outcome<T> {
  :replied(reply() catch refusal { return :refused(refusal) })
}

// The two states may differ in anything else, such as who has what runs, links and letters.
spec fn have_same_runs(one: State, other: State, contractor: Text) -> Bool {
  every id: Text {
    identical(one.runs.row((contractor, id)), other.runs.row((contractor, id)))
  }
}

// Add a case for each new route that reads a run.
pub type Read = board | sheet | revision

fn reply_to(request: Read, state: State, viewer: Viewer, id: Str) -> Outcome<http.Response> {
  outcome(() => match request {
    :board => http.json_of(200, run_routes.board_for(state, viewer, id))
    :sheet => truck_routes.sheet_for(state, viewer, id)
    :revision => http.json_of(200, viewer.revision_of(state, id))
  })
}

// `fails nothing` makes sure that refusals are compared too.
pub fn reads_show_nothing_of_others(
  one: State,
  other: State,
  viewer: Viewer,
  request: Read,
  id: Str,
) -> ProofOnly<Bool> fails nothing {
  claim result

  (first, second) = (reply_to(request, one, viewer, id), reply_to(request, other, viewer, id))
  proof_only(if have_same_runs(one, other, viewer.contractor()) { identical(first, second) })
}

// The same for a change to a run's reports, counts or addresses. Its reply is the board of the run
// that it returns.
pub type Write =
  | report(NewReport)
  | withdraw(report_id: Int)
  | count(NewCount)
  | withdraw_count(Day)
  | correct(number: Int, email: Email)

inline fn reply_after(
  request: Write,
  edit state: State,
  edit tx: Tx,
  viewer: Viewer,
  id: Str,
) -> Outcome<Run> {
  proved require viewer.contractor() == tx.user_id

  run = match request {
    :report(new) => rain_routes.add_report(edit state, edit tx, viewer, id, new)
    :withdraw(report_id) => rain_routes.remove_report(edit state, edit tx, viewer, id, report_id)
    :count(new) => count_routes.add_count(edit state, edit tx, viewer, id, new)
    :withdraw_count(day) => count_routes.remove_count(edit state, edit tx, viewer, id, day)
    :correct(number, email) =>
      correction_routes.correct_address(edit state, edit tx, viewer, id, number, email)
  } catch refusal {
    return :refused(refusal)
  }

  :replied(run)
}

pub fn writes_show_nothing_of_others(
  edit one: State,
  edit other: State,
  edit tx: Tx,
  edit other_tx: Tx,
  viewer: Viewer,
  request: Write,
  id: Str,
) -> ProofOnly<Bool> fails nothing {
  claim result

  if tx.user_id != viewer.contractor() or other_tx.user_id != viewer.contractor() {
    return proof_only(true)
  }

  spec look_alike = have_same_runs(one, other, viewer.contractor())
  first = reply_after(request, edit one, edit tx, viewer, id)
  second = reply_after(request, edit other, edit other_tx, viewer, id)
  proof_only(if look_alike { identical(first, second) })
}
