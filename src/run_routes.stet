// The contractor's routes for planning runs and seeing their boards.
import json { Json }
import time { Date }
import server/http { Created, Reply, Request, Response, SignedIn }
import server/private_rows { Private }
import server/updates
import server/verbs { Verbs }
import ./access { Viewer }
import ./board { Board }
import ./plan { Plan }
import ./run { Run }
import ./state { database, State }

pub fn add_routes(edit router: http.Router<Text>) {
  router.with(http.Options { max_body: 512 << 10 }, group => group.write("POST /runs", create))
  router.read("GET /runs", list)
  router.read("GET /runs/:id", show)
  router.stream("GET /runs/:id/events", watch)
  router.read("GET /runs/:id/outbox", show_outbox)
  router.write("DELETE /runs/:id/outbox", clear_outbox)
  router.write("DELETE /runs/:id", delete)
}

fn create(caller: SignedIn<Text>, request: Request, planned: Plan) -> Response {
  database.write(request, caller, (state, tx) => {
    (id, run) = (tx.new_id(), Run { plan: planned, has_mail_history: true })
    state.runs.insert((tx.user_id, id), Private(tx.user_id, run))
    Created(Board.of(id, run)).respond()
  })
}

data RunLine { id: Text, name: Text, start: Date }
data RunList { runs: List<RunLine>, next: Text? }
RunList is Json { writes_null = true }

data Cursor is http.Query { from: Text = "" }

// The newest come first.
fn list(caller: SignedIn<Text>, request: Request, cursor: Cursor) -> RunList {
  database.read(request, state => list_for(state, access.viewer_for(caller), cursor))
}

fn list_for(state: State, viewer: Viewer, cursor: Cursor) -> RunList {
  // Whatever the cursor, each line is about one of the viewer's own runs.
  claim every line in result.runs {
    viewer.run_in(state, line.id) is some(run)
      and line.name == run.plan.name
      and line.start == run.plan.start
  }

  rows = state.runs.all().under(viewer.contractor()).reversed()
  page = rows.page(cursor.from, 50, ((_, id), stored) => {
    run = try viewer.read_run(stored)
    RunLine { id, name: run.plan.name, start: run.plan.start }
  })

  RunList { runs: page.items, next: page.next }
}

fn show(caller: SignedIn<Text>, request: Request, id: Str) -> Board {
  database.read(request, state => board_for(state, access.viewer_for(caller), id))
}

pub fn board_for(state: State, viewer: Viewer, id: Str) -> Board {
  Board.of(id, viewer.find_run(state, id))
}

// Sends an event named `changed` at once, and again whenever the board should be read again.
fn watch(caller: SignedIn<Text>, edit out: http.Stream, request: Request, id: Str) {
  updates.notify_on_change(request, caller.id, edit out, () => {
    some(access.viewer_for(caller).revision_of(database.state(), id))
  })
}

type EmailStatus = waiting | failed
data EmailLine { to: Text, subject: Text, text: Text, status: EmailStatus }
data EmailList { emails: List<EmailLine>, next: Text? }
EmailList is Json { writes_null = true }

fn show_outbox(caller: SignedIn<Text>, request: Request, id: Str, cursor: Cursor) -> EmailList {
  database.read(request, state => {
    page = access.viewer_for(caller).unsent_letters(state, id, cursor.from)
    emails = page.items.map(entry => EmailLine {
      to: entry.letter.to,
      subject: entry.letter.subject,
      text: entry.letter.text,
      status: if entry.has_failed { :failed } else { :waiting },
    })

    EmailList { emails, next: page.next }
  })
}

data Cleared is Json { cleared: Int }

fn clear_outbox(caller: SignedIn<Text>, request: Request, id: Str) -> Response {
  database.write(request, caller, (state, tx) => {
    _ = access.writer_for(tx).find_run(state, id)
    http.json_of(200, Cleared { cleared: state.outbox.clear_failed(tx, id) })
  })
}

fn delete(caller: SignedIn<Text>, request: Request, id: Str) -> Response {
  database.write(request, caller, (state, tx) => {
    viewer = access.writer_for(tx)
    _ = viewer.find_run(state, id)
    state.runs.remove(viewer.key(id))
    state.links.remove(viewer.key(id))
    state.outbox.discard_run(tx, id)
    http.empty(204)
  })
}
