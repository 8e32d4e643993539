// The run as a spreadsheet, for the gang's truck.
import csv
import server/http { Request, Response, SignedIn }
import server/sheets
import server/verbs { Verbs }
import ./access
import ./board { Board }
import ./state { database }

pub fn add_routes(edit router: http.Router<Text>) { router.read("GET /runs/:id/sheet", download) }

fn download(caller: SignedIn<Text>, request: Request, id: Str) -> Response {
  database.read(
    request,
    state => sheet_of(Board.of(id, access.viewer_for(caller).find_run(state, id))),
  )
}

// One row for each day at each farm. The sheet gets passed around, so it has no addresses.
fn sheet_of(shown: Board) -> Response {
  var sheet = csv.Writer.for_people(',', [:general, :general, :words])
  sheet.write_row(["Date", "Number", "Farm", "Sheep", "Flock", "Start", "Finish"])
  for farm in shown.farms {
    for day in farm.days {
      sheet.write_row([
        "{day.date}",
        "{farm.number}",
        farm.name,
        "{day.sheep}",
        "{farm.flock}",
        "{farm.start}",
        "{farm.finish}",
      ])
    }
  }

  sheets.download("run-update-{shown.revision}.csv", sheet)
}
