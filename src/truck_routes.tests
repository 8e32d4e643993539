import server/scenarios { anonymous, checkpoint, count_writes_containing, kill, start }
import ./plan { Farm }
import ./samples { autumn_farms, farm }
import ./scenes { contractor, enter_rain, plan_run, with_server }

with scenarios

fn rows_in(sheet: scenarios.Reply) -> List<Text> {
  sheet.body.trim_prefix("\u{feff}").lines().map(line => Text(line))
}

test "the sheet has each day's work, as it stands after rain" {
  with_server(() => {
    ann = contractor("ann")
    path = plan_run(ann)
    enter_rain(ann, path, 2)

    sheet = ann.get("{path}/sheet")
    expect sheet.header("content-type") == sheets.content_type
    expect sheet.header("content-disposition").contains("run-update-1.csv")
    expect rows_in(sheet) == [
      "Date,Number,Farm,Sheep,Flock,Start,Finish,Status",
      "2027-03-01,1,Glen,800,1600,2027-03-01,2027-03-04,planned",
      "2027-03-04,1,Glen,800,1600,2027-03-01,2027-03-04,planned",
      "2027-03-05,2,Hill,800,1200,2027-03-05,2027-03-06,planned",
      "2027-03-06,2,Hill,400,1200,2027-03-05,2027-03-06,planned",
      "2027-03-06,3,Isle,400,400,2027-03-06,2027-03-06,planned",
    ]
  })
}

test "a farm's name can't run as a formula" {
  with_server(() => {
    ann = contractor("ann")
    expect ann.get("{plan_run(ann, [farm("=1+1", 50)])}/sheet").body.contains("'=1+1")
  })
}

test "a farm's name may have a comma and quotes" {
  with_server(() => {
    var ann = contractor("ann"), farms = autumn_farms()
    farms[0].name = `Glen, "Top"`
    expect rows_in(ann.get("{plan_run(ann, farms)}/sheet"))[1]
      == `2027-03-01,1,"Glen, ""Top""",800,1600,2027-03-01,2027-03-02,planned`
  })
}

test "the gang's link gives the current sheet, with no token and no addresses" {
  with_server(() => {
    (ann, since) = (contractor("ann"), checkpoint())
    path = plan_run(ann)
    link = ann.with_header("idempotency-key", "k").post("{path}/gang-link", "").text_at("path")
    enter_rain(ann, path, 2)

    sheet = anonymous().get(link)
    expect sheet.body == ann.get("{path}/sheet").body and not sheet.contains("@example.com")
    expect sheet.header("cache-control").contains("no-store")

    code = link.trim_prefix("/truck/")
    expect count_writes_containing(code) == 0 and not since.was_logged(code)
  })
}

test "a link isn't shown twice for one idempotency key, and the first still works" {
  with_server(() => {
    ann = contractor("ann")
    (path, retrying) = (plan_run(ann), ann.with_header("idempotency-key", "k"))
    first = retrying.post("{path}/gang-link", "")
    expect first.status() == 201
    link = first.text_at("path")

    second = retrying.post("{path}/gang-link", "")
    expect second.status() == 409 and not second.contains(link.trim_prefix("/truck/"))
    expect anonymous().get(link).body == ann.get("{path}/sheet").body
    expect ann.get(path).int_at("revision") == 0
  })
}

test "a link ends when it's replaced, its run is deleted or its contractor is removed" {
  with_server(() => {
    ann = contractor("ann")
    path = plan_run(ann)
    link = ann.post("{path}/gang-link", "").text_at("path")
    expect contractor("bo").post("{path}/gang-link", "").status() == 404
    expect anonymous().get(link).status() == 200

    match each("replace", "delete", "remove") {
      "replace" => _ = ann.post("{path}/gang-link", "")
      "delete" => _ = ann.delete(path)
      else => {
        kill()
        start(["CONTRACTORS=bo:a-long-token-for-bo"])
      }
    }

    expect anonymous().get(link).status() == 404
  })
}

type Few = Int where 1 <= it <= 6
type SmallFarms = List<(Few, Few)> where 1 <= it.size <= 4
type WetDays = List<Few> where it.size <= 2

test "the sheet has a row for each day on the board, and no other" (
  small: SmallFarms,
  wet: WetDays,
) {
  set_time_limit(5m)
  with_server(() => {
    ann = contractor("ann")
    path = plan_run(ann, small.map(((flock, daily_tally)) => Farm {
      ..farm("Glen", flock),
      daily_tally,
    }))

    for date in wet { enter_rain(ann, path, date, [1]) }

    shown = json.decode<Board>(ann.get(path).body)
    expect rows_in(ann.get("{path}/sheet"))[1..]
      == shown.farms.flat_map(line => line.days.map(day => {
        "{day.date},{line.number},Glen,{day.sheep},{line.flock},{line.start},{line.finish},{day.status}"
      }))
  })
}
