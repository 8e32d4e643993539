# Shearing Run Rain Rescheduler

An HTTP service that plans a shearing gang's run across farms. When the contractor enters a day of rain, it pushes the run back as far as it must, and emails the farmers whose dates moved. It does the same for a count of what the gang really shore. The gang downloads the current run as a spreadsheet. NOTES.md has the rules, and what was decided where the spec is silent.

## Run it

    stet build
    CONTRACTORS=ann:[REDACTED] SMTP=log MAIL_FROM=gang@example.com tmp/main

| Setting | What it is |
|-|-|
| `CONTRACTORS` | Who may sign in, as `name:token` pairs with commas between. Runs are kept under the name. There's no sign-up, since a contractor can have any address emailed |
| `SMTP` | The mail relay's `HOST:PORT`, which has to offer TLS. `log` prints each email instead |
| `SMTP_LOGIN` | `user:password@HOST`, if the relay needs it |
| `MAIL_FROM` | The address that emails come from |
| `HOST`, `PORT`, `DATA` | Where it listens and keeps its data: `127.0.0.1`, `8080` and `data` unless you set them |
| `HOSTS` | The names that it answers to, once it's deployed |

## Use it

Plan a run. `daily_tally` is how many of that farm's sheep the gang can shear in a day.

    AUTH='Authorization: Bearer [REDACTED]'
    curl -H "$AUTH" 127.0.0.1:8080/runs --json '{"name": "Autumn", "start": "2027-03-01", "farms": [
      {"name": "Glen", "email": "glen@example.com", "flock": 1600, "daily_tally": 800},
      {"name": "Hill", "email": "hill@example.com", "flock": 1200, "daily_tally": 800},
      {"name": "Isle", "email": "isle@example.com", "flock": 400, "daily_tally": 800}]}'

The reply is the board, with the run's `id` and each farm's `number`, `start`, `finish` and `days`. Put the id in `RUN`, and enter rain at Hill on March 4:

    curl -H "$AUTH" 127.0.0.1:8080/runs/$RUN/rain --json '{"date": "2027-03-04", "farms": [2]}'
    curl -H "$AUTH" 127.0.0.1:8080/runs/$RUN/sheet

Hill now finishes on the 6th and not the 4th, and Isle moves with it. Both are emailed, and Glen isn't.

At the end of a day, enter all that the gang shore:

    curl -H "$AUTH" 127.0.0.1:8080/runs/$RUN/counts --json '{"date": "2027-03-02", "farms": [
      {"number": 1, "sheep": 500, "left": 0}, {"number": 2, "sheep": 300}]}'

`left` is how many sheep that farm still has to shear, so give it when a flock isn't as booked. Glen's is now 1,300. A count's farms are consecutive from the first that's unfinished as that day begins, and only the last may have sheep left. An empty `farms` means that nothing was shorn.

A count closes its date and all before it, and rain no longer changes those. What's left is planned from the next day, and farmers are emailed about each unfinished farm that moved. On the board and the sheet, each day has a `status`:

| Status | What it means |
|-|-|
| `counted` | You entered it |
| `assumed` | A later count closed it, and it was recorded as the board showed it |
| `planned` | It's after the latest count |

Assumed days can finish a farm, and a count for it is then refused. If the gang was really still there, first count the day on which the board has it finishing, with its `left`.

A count gets 409 if every farm is finished as its day begins, counting the days that it would record as assumed. That catches a mistyped year. A wrong date within the run can't be caught, so check the board, and withdraw the count if it's wrong.

If you mistype an address, correct it by the farm's number:

    curl -X PUT -H "$AUTH" 127.0.0.1:8080/runs/$RUN/farms/2/email --json '{"email": "hill@example.org"}'

If that farm is unfinished, and its start or finish isn't as first planned, the new address is sent one email about it, with the dates first planned and the board's. That's so even if the address is unchanged, so to tell a farmer again after an email has failed, correct the farm to the same address.

Later emails go to the new address too. Once no farm in the run has the old one, its waiting and failed emails are passed on ahead of the correction's own, apart from any that a newer email has overtaken. Those stay in the outbox as they were, so look at it afterward. NOTES.md says just which they are.

A bad address may show in the outbox as `waiting`, for up to a week. Only words tell `550 No such user` from the relay's own trouble, such as `550 Sender verify failed`. So a reply with no code of the form 5.x.x never fails an email at once.

| Route | What it does |
|-|-|
| `POST /runs` | Plans a run, and returns its board |
| `GET /runs` | Lists your runs, newest first |
| `GET /runs/:id` | Returns the board, with the rain reports and the counts |
| `DELETE /runs/:id` | Deletes the run, and emails nobody |
| `POST /runs/:id/rain` | Enters rain, and returns the new board. Leave out `farms` if it rained at all of them |
| `DELETE /runs/:id/rain/:report_id` | Withdraws a mistaken report, and emails the farmers who move back |
| `POST /runs/:id/counts` | Enters a count, and returns the new board. One for the latest count's date replaces it, and one for an earlier date gets 409 |
| `DELETE /runs/:id/counts/:date` | Withdraws the latest count, and plans the days that it closed again. An earlier count gets 409 |
| `PUT /runs/:id/farms/:number/email` | Corrects one farm's address, and returns the board. It emails that address if the farm is unfinished and has moved |
| `GET /runs/:id/events` | Sends a server-sent event named `changed` whenever the board should be read again |
| `GET /runs/:id/outbox` | Lists the emails that are `waiting` or have `failed`, so that you can ring those farmers |
| `DELETE /runs/:id/outbox` | Clears the run's `failed` emails, and returns how many, as in `{"cleared": 2}`. It leaves the waiting ones, and emails nobody |
| `GET /runs/:id/sheet` | Downloads the run as CSV, with a row for each day at each farm |
| `POST /runs/:id/gang-link` | Returns the `path` of a new link for the gang, and ends the old one |
| `GET /truck/:code` | That link. It downloads the current sheet, which has no addresses, and needs no token |
| `GET /healthz` | Says that the server is up, and needs no token |

A list comes 50 at a time, so pass its `next` as `?from=` for more. A write that's repeated within a day with the same `Idempotency-Key` header is done once. A gang's link isn't shown twice, so that repeat gets 409.

A run may have 200 farms, 1,000 days of shearing, 1,000 rain reports and 1,000 counts. A flock or a tally is 1 to 1,000,000 sheep. A count can't take the flocks past those limits, and dates are in the years 2000 to 2999. A contractor may have 500 runs and 10,000 unsent emails, and a report, a count, a withdrawal or a correction that would make more emails than that is refused. Failed emails count until they're cleared. A correction gets 413 if it would pass on more than 64 MiB of emails that were saved before corrections existed.

Two more limits are yours to watch:
- A farm that's listed twice, or is in two runs, isn't linked. Enter its rain for each of its numbers and in each run, or it may be shorn wet. Two runs may each use a day's whole tally.
- Contractors are trusted to share the server's memory. The limits count emails and not bytes, so one contractor's longest emails can take 1 GB. If that fills the memory, everyone's reports, counts and corrections get 507 until those emails are sent, cleared or deleted with their run.

## What's proved, and what's tested

The proofs are about calls that return, so they don't show that scheduling ends or never panics. They rely on Stet's libraries, such as the store and sign-in. Reading requests and writing replies are only tested. Where this says that a change is taken, or can be made, the server may still refuse to save it. That happens at the limits on emails under "Use it", and when memory or the disk is full.

### The schedule and the board
Proved of every run, for its own plan, rain reports and counts:
- No farm is planned for a day it had rain, or for the day after.
- Farms are shorn in their planned order, and each farm's days add up to its flock, which is as booked until there's a count.
- A planned day's sheep, at all farms together, are within the tally of each farm shorn that day.
- A farm's start and finish are its first and last days of shearing.
- The board has every farm, every report and every count's date, and the dates that it shows keep the four rules above. Each day has the right status.
- After the closed days, no way of working that keeps the rules starts or finishes any farm sooner, or has shorn more sheep by any day.
- A report never brings a farm forward, withdrawing one never puts a farm back, and a repeated report moves nothing. Rain never moves a finished farm.
- A valid report is taken unless the run has 1,000, and is added with the date and the farms that were given. Any report can be withdrawn, and no other goes with it.

Only tested: that the sheet matches the board, and that live events arrive. The largest run is tested on the built server.

### Counts
Proved of every change to the stored data:
- Closed days stay as they are, unless the latest count is replaced or withdrawn. A replacement changes only its own day, and a withdrawal opens only the days that its count closed. A change to the rain reports changes none.
- No count is before the run's start, or for a farm that the run doesn't have.
- No count is added or changed for a day that begins with every farm finished.

Proved of entering and withdrawing:
- A count that's taken is saved as given, and the days before it are as the board showed them. They leave some farm unfinished.
- Its farms are consecutive from the first that's unfinished, and only the last has sheep left.
- A new count changes no flock unless it gives that farm's `left`.
- The latest count can be withdrawn, and no other.

Only tested: that every valid count is taken, the limits on counts and their flocks, the flocks after a replacement, the farms in the board's `counts`, and each refusal's status. Small runs are compared with a plain model, through any mix of counts, rain and withdrawals.

### Corrections
Proved of every change to the stored data:
- A change to a plan changes one farm's address, and leaves the rest of it, the reports and the counts alone.
- A change that gives a farm another address also saves an email to it, if that farm is unfinished and isn't as first planned. It has a paragraph that's made from the dates first planned and the board's.
- An email is only passed on when its run's contractor changes a farm from the email's address to the new one, and no farm still has the old one. It keeps its subject and text, and is waiting again. Its week, and its count of sends that the relay didn't confirm, start afresh.

Proved of correcting:
- Any farm on one of the caller's boards can be corrected, and no other. The board then differs in just that farm's address, which is as given, and the revision. No other run or link changes, and no email is lost.
- If the farm is unfinished and isn't as first planned, one such email is saved for its address, even if that's unchanged. Otherwise none is.
- Once no farm has the old address, each of its unsent emails is passed on, unless the service has a record that a newer email overtook it. Then it stays as it was. It's overtaken if the relay took a newer one for the old address, or was asked to take a newer one for the new address. A try that's still under way counts as asking.

Only tested:
- That the record of what was sent and tried is right. So it isn't proved that an older email never follows a newer one, or that none is held back needlessly.
- Which emails are passed on at the first correction of a run that was planned before corrections existed.
- Checking the address, and each refusal's status.

The outbox is compared with a plain model, through any mix of rain, corrections and tries. The most emails and the longest are passed on through the built server.

### Emails
Proved of every change to the stored data, including those of routes that are added later:
- A change that moves a farm's start or finish, and leaves it unfinished, also saves one email to that farmer, with a paragraph that's made from the farm's old and new dates.
- No other email is ever saved, apart from a correction's own, as above.
- A saved email is never reworded. Deleting a run removes its emails. No other request by a contractor can mark one as failed, or remove one that's waiting or is someone else's.

Proved of clearing: it removes all of that run's failed emails and no others, and counts them correctly.

Proved of sending: a try sends at most one email, which has the saved subject and text, and goes to the saved address alone. The try reports it as sent only if the relay took it.

Only tested:
- The wording: that the paragraph gives both sets of dates correctly, and says which is old and which is new, and that an email names no other farms. A correction's opening and subject are only tested too.
- That the outbox is updated correctly after a try, so that a sent email leaves it and any other stays, and that it lists every waiting and failed email.
- That every saved email gets its turn, in order, through crashes, outages, a slow relay and reports that arrive together, and that an older one is never offered after a newer one. The relay in these tests is a fake.
- When an email is given up, with the relay going wrong at each step: which replies fail it at once, that a refused one makes way for a newer one within 15 minutes, and that one the relay never confirms is sent five times, with one Message-ID.

### Who can change or see a run
Proved of every change to the stored data:
- Only its contractor can change a run or make a link to it, and a link doesn't outlast its run.
- A saved plan never changes, apart from its addresses, and each change to a run adds one to its revision.
- A change adds at most one report to a run, under an id that no other report of that run has had.

Proved of what's shown, provided that each handler passes on the real caller:
- The board, the sheet and the revision that live events watch depend on the caller's own runs alone. So does the answer to a report, a count, a withdrawal or a correction, unless the server refuses to save it.
- The list of runs and the outbox have only the caller's own items, whatever the cursor.
- A gang's link opens only the run that it's saved for, and only while that run's contractor may sign in.

Only tested, by comparing the replies of every route with a secret and without it: that nothing else tells one contractor of another's runs, such as a list's order or its cursor, and that the gang's sheet tells nothing of farmers' addresses.

Timing isn't hidden. A run's id has the time when it was made, and can show that the server made other ids in the same millisecond.

### Checked at run time
The limits under "Use it" are checked on each request. So are the rules on who changes a run, its plan, its revision and its link, as well as being proved. The rules on saving and passing on emails, on correcting one address at a time, on report ids and on closed days are only proved, so that they cost no time.
