// The run as a spreadsheet, for the gang's truck.
import codec
import csv
import json { Json }
import settings
import server/config
import server/http { Anyone, Created, Reply, Request, Response, SignedIn }
import server/sheets
import server/verbs { Verbs }
import ./access { Viewer }
import ./board { Board }
import ./state { database, State }

pub fn add_routes(edit router: http.Router<Text>) {
  router.read("GET /runs/:id/sheet", download)
  router.write("POST /runs/:id/gang-link", new_link)
  router.with(
    http.Options { sensitive: true },
    group => group.read("GET /truck/:code", download_by_link),
  )
}

fn download(caller: SignedIn<Text>, request: Request, id: Str) -> Response {
  database.read(request, state => sheet_for(state, access.viewer_for(caller), id))
}

pub fn sheet_for(state: State, viewer: Viewer, id: Str) -> Response {
  sheet_of(Board.of(id, viewer.find_run(state, id)))
}

data NewLink is Json { path: Text }

// A run has one link at a time, so this is also how to shut out someone who has left the gang.
fn new_link(caller: SignedIn<Text>, request: Request, id: Str) -> Response {
  database.write(request, caller, (state, tx) => {
    viewer = access.writer_for(tx)
    _ = viewer.find_run(state, id)
    code = codec.hex(Random.bytes(16))
    state.links.put(viewer.key(id), access.link_for(code))
    tx.mark_response_secret()
    Created(NewLink { path: "/truck/{code}" }).respond()
  })
}

fn download_by_link(_: Anyone, request: Request, code: Str) -> Response {
  contractors = settings.Given<config.Tokens>.get()
  database.read(request, state => {
    (id, run) = access.run_for_link(state, contractors, code)
    sheet_of(Board.of(id, run))
  })
}

// One row for each day at each farm. The sheet gets passed around, so it has no addresses.
fn sheet_of(shown: Board) -> Response {
  var sheet = csv.Writer.for_people(',', [:general, :general, :words])
  sheet.write_row(["Date", "Number", "Farm", "Sheep", "Flock", "Start", "Finish", "Status"])
  for farm in shown.farms {
    for day in farm.days {
      sheet.write_row([
        "{day.date}",
        "{farm.number}",
        farm.name,
        "{day.sheep}",
        "{farm.flock}",
        "{farm.start}",
        "{farm.finish}",
        day.status.name,
      ])
    }
  }

  sheets.download("run-update-{shown.revision}.csv", sheet)
}
