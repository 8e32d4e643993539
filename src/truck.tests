import server/scenarios { Reply }
import ./scenes { contractor, farm, plan_run, with_server }

with scenarios

fn rows_in(sheet: Reply) -> List<Text> {
  sheet.body.trim_prefix("\u{feff}").lines().map(line => Text(line))
}

test "the sheet has each day's work, as it stands after rain" {
  with_server(() => {
    ann = contractor("ann")
    path = plan_run(ann)
    _ = ann.post("{path}/rain", `{"date":"2027-03-02"}`)

    sheet = ann.get("{path}/sheet")
    expect sheet.header("content-type") == sheets.content_type
    expect sheet.header("content-disposition").contains("run-update-1.csv")
    expect rows_in(sheet) == [
      "Date,Number,Farm,Sheep,Flock,Start,Finish",
      "2027-03-01,1,Glen,100,200,2027-03-01,2027-03-04",
      "2027-03-04,1,Glen,100,200,2027-03-01,2027-03-04",
      "2027-03-05,2,Hill,100,150,2027-03-05,2027-03-06",
      "2027-03-06,2,Hill,50,150,2027-03-05,2027-03-06",
      "2027-03-06,3,Isle,50,50,2027-03-06,2027-03-06",
    ]
  })
}

test "a farm's name can't run as a formula" {
  with_server(() => {
    ann = contractor("ann")
    expect ann.get("{plan_run(ann, [farm("=1+1", 50)])}/sheet").body.contains("'=1+1")
  })
}
