# Shearing Run Rain Rescheduler

An HTTP service that plans a shearing gang's run across farms. When the contractor enters a day of rain, it pushes the run back as far as it must, and emails the farmers whose dates moved. The gang downloads the current run as a spreadsheet. NOTES.md has the rules, and what was decided where the spec is silent.

## Run it

    stet build
    CONTRACTORS=ann:[REDACTED] SMTP=log MAIL_FROM=gang@example.com tmp/main

| Setting | What it is |
|-|-|
| `CONTRACTORS` | Who may sign in, as `name:token` pairs with commas between. Runs are kept under the name. There's no sign-up, since a contractor can have any address emailed |
| `SMTP` | The mail relay's `HOST:PORT`, which has to offer TLS. `log` prints each email instead |
| `SMTP_LOGIN` | `user:password@HOST`, if the relay needs it |
| `MAIL_FROM` | The address that emails come from |
| `HOST`, `PORT`, `DATA` | Where it listens and keeps its data: `127.0.0.1`, `8080` and `data` unless you set them |
| `HOSTS` | The names that it answers to, once it's deployed |

## Use it

Plan a run. `daily_tally` is how many of that farm's sheep the gang can shear in a day.

    AUTH='Authorization: Bearer [REDACTED]'
    curl -H "$AUTH" 127.0.0.1:8080/runs --json '{"name": "Autumn", "start": "2027-03-01", "farms": [
      {"name": "Glen", "email": "glen@example.com", "flock": 1600, "daily_tally": 800},
      {"name": "Hill", "email": "hill@example.com", "flock": 1200, "daily_tally": 800},
      {"name": "Isle", "email": "isle@example.com", "flock": 400, "daily_tally": 800}]}'

The reply is the board, with the run's `id` and each farm's `number`, `start`, `finish` and `days`. Put the id in `RUN`, and enter rain at Hill on March 4:

    curl -H "$AUTH" 127.0.0.1:8080/runs/$RUN/rain --json '{"date": "2027-03-04", "farms": [2]}'
    curl -H "$AUTH" 127.0.0.1:8080/runs/$RUN/sheet

Hill now finishes on the 6th and not the 4th, and Isle moves with it. Both are emailed, and Glen isn't.

| Route | What it does |
|-|-|
| `POST /runs` | Plans a run, and returns its board |
| `GET /runs` | Lists your runs, newest first |
| `GET /runs/:id` | Returns the board, with the rain reports |
| `DELETE /runs/:id` | Deletes the run, and emails nobody |
| `POST /runs/:id/rain` | Enters rain, and returns the new board. Leave out `farms` if it rained at all of them |
| `DELETE /runs/:id/rain/:report_id` | Withdraws a mistaken report, and emails the farmers who move back |
| `GET /runs/:id/events` | Sends a server-sent event named `changed` whenever the board should be read again |
| `GET /runs/:id/outbox` | Lists the emails that are `waiting` or have `failed`, so that you can ring those farmers |
| `GET /runs/:id/sheet` | Downloads the run as CSV, with a row for each day at each farm |
| `POST /runs/:id/gang-link` | Returns the `path` of a new link for the gang, and ends the old one |
| `GET /truck/:code` | That link. It downloads the current sheet, which has no addresses, and needs no token |
| `GET /healthz` | Says that the server is up, and needs no token |

A list comes 50 at a time, so pass its `next` as `?from=` for more. A write that's repeated with the same `Idempotency-Key` header is done once.

A run may have 200 farms, 1,000 days of shearing and 1,000 rain reports. A flock or a tally is 1 to 1,000,000 sheep, and dates are in the years 2000 to 2999. A contractor may have 500 runs and 10,000 unsent emails, and a report that would make more emails than that is refused.

## What's proved, and what's tested

Proved of the schedule, for every plan and any rain:
- No farm is shorn on a day it had rain, or on the day after.
- Farms are shorn in their planned order, and each farm's days add up to its flock.
- A day's sheep, at all farms together, are within the tally of each farm shorn that day.
- Work is only left for a later day if the next sheep are wet or the day's tally is reached.
- A farm's start and finish are its first and last days of shearing.

Also proved:
- Given the farms' old and new dates, the list of whom to tell has each farmer whose dates changed, once, with those dates, and nobody else.
- Only its contractor can change a run or make a link to it, and no route can change a saved plan.

The proofs rely on Stet's libraries, such as the store and sign-in, and don't show that scheduling ends.

Only tested:
- That no other way of working is faster, and that rain never brings a farm forward. Small runs are compared with a search of every way.
- Reading requests, and putting the schedule into the board, the sheet and the emails.
- That each farmer on that list gets one email, in order, through crashes, outages and reports that arrive together. If the relay's confirmation is lost, a second copy goes with the same Message-ID. The relay in these tests is a fake.
- That contractors can't see each other's runs or emails, that a link shows only its own sheet, and that live events arrive.
- The largest run, on the built server.

The limits above are checked at run time.
