# Shearing Run Rain Rescheduler

This is an HTTP service for a shearing contractor. You give it a *run*, which is the list of farms that your gang will visit in order, and it works out each farm's dates. Wet sheep can't be shorn, so when you enter a day of rain, it pushes the run back as far as it must. It then emails the old and new dates to just the farmers whose dates moved. The gang can download the current run as a spreadsheet.

## Try it

You need `stet`, `curl` and `jq`. Paste these commands into one shell, in order, from the project's folder.

First build the server and start it. Here it keeps its data in a temporary folder, and writes its emails to server.log instead of sending them.

```sh
stet build
CONTRACTORS=ann:[REDACTED] SMTP=log MAIL_FROM=gang@example.com \
  DATA=$(mktemp -d) tmp/main > server.log 2>&1 &
SERVER=$!
URL=http://127.0.0.1:8080
AUTH='Authorization: Bearer [REDACTED]'
curl -s -o /dev/null --retry 5 --retry-connrefused $URL/healthz
```

### Plan a run
Each farm has a `flock`, and a `daily_tally`, which is how many of its sheep the gang can shear in a day. Once the run is planned, you can read its *board*, which has each farm's number and dates.

```sh
RUN=$URL/runs/$(curl -s -H "$AUTH" $URL/runs --json '{"name": "Autumn", "start": "2027-03-01", "farms": [
  {"name": "Glen", "email": "glen@example.com", "flock": 1600, "daily_tally": 800},
  {"name": "Hill", "email": "hill@example.com", "flock": 1200, "daily_tally": 800},
  {"name": "Isle", "email": "isle@example.com", "flock": 400, "daily_tally": 800}]}' | jq -r .id)
DATES='.farms[] | "\(.number) \(.name): \(.start) to \(.finish)"'
curl -s -H "$AUTH" $RUN | jq -r "$DATES"
```
```text
1 Glen: 2027-03-01 to 2027-03-02
2 Hill: 2027-03-03 to 2027-03-04
3 Isle: 2027-03-04 to 2027-03-04
```

### Enter rain
Say that it rains at Hill, which is farm 2, on March 4. Its sheep are wet on that day and the next, so Hill finishes on the 6th, and Isle has to wait for it.

```sh
curl -s -H "$AUTH" $RUN/rain --json '{"date": "2027-03-04", "farms": [2]}' | jq -r "$DATES"
```
```text
1 Glen: 2027-03-01 to 2027-03-02
2 Hill: 2027-03-03 to 2027-03-06
3 Isle: 2027-03-06 to 2027-03-06
```

The farmers at Hill and Isle are each emailed, and the one at Glen isn't. This is Hill's email as the log quotes it, with its subject on the first line.

```sh
sleep 2
grep -A 5 'to "hill@example.com"' server.log | cut -d ' ' -f 3-
```
```text
not sent, to "hill@example.com": "New shearing dates: Autumn, update 1"
  "Rain on Thu 4 Mar 2027 has moved your shearing."
  ""
  Hill
  "Old dates: Wed 3 Mar 2027 to Thu 4 Mar 2027"
  "New dates: Wed 3 Mar 2027 to Sat 6 Mar 2027"
```

### Give the gang its sheet
The gang's link always downloads the current run. It needs no token, and shows no addresses.

```sh
LINK=$URL$(curl -s -X POST -H "$AUTH" $RUN/gang-link | jq -r .path)
curl -s $LINK
```
```text
Date,Number,Farm,Sheep,Flock,Start,Finish,Status
2027-03-01,1,Glen,800,1600,2027-03-01,2027-03-02,planned
2027-03-02,1,Glen,800,1600,2027-03-01,2027-03-02,planned
2027-03-03,2,Hill,800,1200,2027-03-03,2027-03-06,planned
2027-03-06,2,Hill,400,1200,2027-03-03,2027-03-06,planned
2027-03-06,3,Isle,400,400,2027-03-06,2027-03-06,planned
```

### Enter what was really shorn
A *count* is all that the gang shore on one day. Give `left`, the sheep that a farm still has to shear, when its flock isn't as booked. Here Glen's flock turns out to be 300 short, so Hill starts a day early, and its farmer is emailed again.

```sh
curl -s -H "$AUTH" $RUN/counts --json '{"date": "2027-03-02", "farms": [
  {"number": 1, "sheep": 500, "left": 0}, {"number": 2, "sheep": 300}]}' | jq -r "$DATES"
```
```text
1 Glen: 2027-03-01 to 2027-03-02
2 Hill: 2027-03-02 to 2027-03-06
3 Isle: 2027-03-06 to 2027-03-06
```

When you've finished, stop the server.

```sh
kill $SERVER
```

## Settings

The server reads these from its environment.

| Setting | What it is |
|-|-|
| `CONTRACTORS` | Who may sign in, as `name:token` pairs with commas between. Runs are kept under the name. There's no sign-up, since a contractor can have any address emailed |
| `SMTP` | The mail relay's `HOST:PORT`, which has to offer TLS. `log` prints each email instead |
| `SMTP_LOGIN` | `user:password@HOST`, if the relay needs it |
| `MAIL_FROM` | The address that emails come from |
| `HOST`, `PORT`, `DATA` | Where it listens and keeps its data: `127.0.0.1`, `8080` and `data` unless you set them |
| `HOSTS` | The names that it answers to, once it's deployed |

## Routes

Send your token as in the example, unless a route needs none.

| Route | What it does |
|-|-|
| `POST /runs` | Plans a run, and returns its board |
| `GET /runs` | Lists your runs, newest first |
| `GET /runs/:id` | Returns the board, with the rain reports and the counts |
| `DELETE /runs/:id` | Deletes the run, and emails nobody |
| `POST /runs/:id/rain` | Enters rain, and returns the new board. Leave out `farms` if it rained at all of them |
| `DELETE /runs/:id/rain/:report_id` | Withdraws a mistaken report, and emails the farmers who move back |
| `POST /runs/:id/counts` | Enters a count, and returns the new board. One for the latest count's date replaces it, and one for an earlier date gets 409 |
| `DELETE /runs/:id/counts/:date` | Withdraws the latest count, and plans the days that it closed again. An earlier count gets 409 |
| `PUT /runs/:id/farms/:number/email` | Corrects one farm's address, given `{"email": "hill@example.org"}`, and returns the board |
| `GET /runs/:id/events` | Sends a server-sent event named `changed` whenever the board should be read again |
| `GET /runs/:id/outbox` | Lists the emails that are `waiting` or have `failed`, so that you can ring those farmers |
| `DELETE /runs/:id/outbox` | Clears the run's `failed` emails, and returns how many, as in `{"cleared": 2}`. It leaves the waiting ones, and emails nobody |
| `GET /runs/:id/sheet` | Downloads the run as CSV, with a row for each day at each farm |
| `POST /runs/:id/gang-link` | Returns the `path` of a new link for the gang, and ends the old one |
| `GET /truck/:code` | Downloads the sheet by that link, and needs no token |
| `GET /healthz` | Says that the server is up, and needs no token |

A list comes 50 at a time, so pass its `next` as `?from=` for more. A write that's repeated within a day with the same `Idempotency-Key` header is done once. A gang's link isn't shown twice, so that repeat gets 409.

## More about counts

A count's farms are consecutive from the first that's unfinished as that day begins, and only the last may have sheep left. An empty `farms` means that nothing was shorn.

A count closes its date and all before it, and rain no longer changes those. What's left is planned from the next day, and farmers are emailed about each unfinished farm that moved. On the board and the sheet, each day has a `status`:

| Status | What it means |
|-|-|
| `counted` | You entered it |
| `assumed` | A later count closed it, and it was recorded as the board showed it |
| `planned` | It's after the latest count |

Assumed days can finish a farm, and a count for it is then refused. If the gang was really still there, first count the day on which the board has it finishing, with its `left`.

A count gets 409 if every farm is finished as its day begins, counting the days that it would record as assumed. That catches a mistyped year. A wrong date within the run can't be caught, so check the board, and withdraw the count if it's wrong.

## When a farmer doesn't get an email

An email stays in the run's outbox until the mail relay takes it, so look there to see whom to ring. It's `failed` at once if the relay says that the address is bad, as with `550 5.1.1`. After a less clear refusal, such as `550 No such user`, it may be `waiting` for up to a week. If the relay takes an email and bounces it later, the outbox can't show that.

If you mistyped an address, correct it. If that farm is unfinished, and its start or finish isn't as first planned, the address is sent one email, with the dates first planned and the board's. That's so even if the address is unchanged, so to tell a farmer again, correct the farm to the same address.

Later emails go to the new address too. Once no farm in the run has the old one, its waiting and failed emails are passed on to the new one, ahead of the correction's own. Any that a newer email has overtaken stay in the outbox as they were, so look at it afterward. NOTES.md says just which those are, and when an email fails.

## Limits

A run may have 200 farms, 1,000 days of shearing, 1,000 rain reports and 1,000 counts. A flock or a tally is 1 to 1,000,000 sheep. A count can't take the flocks past those limits, and dates are in the years 2000 to 2999. A contractor may have 500 runs and 10,000 unsent emails, and a report, a count, a withdrawal or a correction that would make more emails than that is refused. Failed emails count until they're cleared. A correction gets 413 if it would pass on more than 64 MiB of emails that were saved before corrections existed.

Two more limits are yours to watch:
- A farm that's listed twice, or is in two runs, isn't linked. Enter its rain for each of its numbers and in each run, or it may be shorn wet. Two runs may each use a day's whole tally.
- Contractors are trusted to share the server's memory. The limits count emails and not bytes, so one contractor's longest emails can take 1 GB. If that fills the memory, everyone's reports, counts and corrections get 507 until those emails are sent, cleared or deleted with their run.

## What's proved, and what's only tested

What's proved holds for every input. What's tested has only been tried on examples and generated cases.

The proofs rely on Stet's libraries, such as the store and sign-in. They're about work that finishes, so they don't show that the server never hangs or panics. Reading requests and writing replies are only tested, including the status of each refusal. The limits above are checked on each request. Where this says that you can make a change, the server may still refuse to save it, at the limits on emails or when its memory or disk is full.

### The dates
It's proved that the board never plans a farm for a day it had rain, or for the day after. Farms keep their order, each farm's days add up to its flock, and a planned day's sheep are within the tally of every farm shorn that day. After the closed days, no way of working that keeps those rules starts or finishes any farm sooner. The board has every farm, every report and every count's date, with the right status for each day.

It's also proved that a valid rain report is saved as you gave it while the run has room, and that you can withdraw any report without losing another. Rain never brings a farm forward or moves a finished one. A repeated report moves nothing, and withdrawing one never puts a farm back.

It's only tested that the sheet matches the board, and that live events arrive.

### The emails
It's proved that any change that moves a farm, and leaves it unfinished, also saves one email to its farmer, with a paragraph made from the old and new dates. No other email is saved, apart from a correction's own, and a saved email is never reworded. Deleting a run removes its emails, and clearing removes just its failed ones. No other request can remove a waiting email, or mark one as failed. Each attempt at sending gives the relay at most one email, with the saved words and for the saved address alone, and reports it as sent only if the relay took it.

The wording is only tested, including that it gives the dates correctly. So is the rest of delivery: that every saved email gets its turn, in order, through crashes and outages, that it's given up when NOTES.md says, and that the outbox lists just those that haven't gone. The relay in those tests is a fake.

### Counts
It's proved that a count that's taken is saved as you gave it, with the days before it as the board showed them. It follows on from where the gang was, and is never for a day before the run's start or after every farm is finished. A new count changes no flock unless it gives that farm's `left`. You can withdraw the latest count and no other, and a closed day only changes if the count that closed it is replaced or withdrawn.

It's only tested that every valid count is taken, that the flocks are right after a replacement, and that the board lists each count's farms.

### Corrections
It's proved that you can correct any farm on your boards, and that the board then differs only in that address and its revision. One email is saved for the address if the farm is unfinished and isn't as first planned, and otherwise none is. No unsent email is lost. Once no farm has the old address, its emails are passed on with their words unchanged, unless the service has a record that a newer one overtook them.

It's only tested that this record is right. So it isn't proved that an older email never follows a newer one, or that none is held back needlessly. Which emails are passed on at the first correction of a run that was planned before corrections existed is only tested too.

### Privacy
It's proved that only its contractor can change a run or make a link to it. A link opens only its own run, and only while that contractor may sign in.

Provided that each route passes on the real caller, it's proved that your list of runs and your outboxes have only your own items. Your boards, your sheets and the revision that live events watch depend on your own runs alone. So does the answer to a report, a count, a withdrawal or a correction, unless the server refuses to save it.

It's only tested that nothing else tells one contractor of another's runs, and that the gang's sheet tells nothing of farmers' addresses. Timing isn't hidden. A run's id has the time when it was made, and can show that the server made other ids in the same millisecond.

## Changing the program

AGENTS.md says where things are, and NOTES.md has the rules. `stet prove --thorough` checks the proofs, and `stet test --thorough --scripts` runs the tests, which include the largest run on the built server.
