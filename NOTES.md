# Notes

## Open questions for the owner
- **Is the daily tally the gang's, or each farm's?** The spec reads both ways. Each farm has its own here, since some sheep are slower than others. For one tally, give every farm the same.
- **May two farms share a day?** Yes here: the gang moves on as soon as a flock is done, with no time for travel. A shared day is held to the lowest tally of its farms.
- **Does the gang take days off?** Not here. It works every day that it can, weekends too.
- **May a plan be edited?** Not here, since the spec only lets rain move a run. The contractor deletes the run and plans the rest of it again, and neither of those emails anyone.
- **May a rain report be taken back?** The spec doesn't say. It may here, since one mistyped date would otherwise spoil the run. The farmers whose dates then move back are emailed once.
- **Should a late report move a farm that's already finished?** It does here, since the service doesn't record what has been shorn. Rain on January 2 that's entered on the 7th emails a farmer that they now finish on the 4th, and moves every later farm. Withdrawing an old report can give past dates too. The alternative is to fix the days that have passed, which needs the gang's time zone.
- **Can a farm be in a run twice, or a gang in two runs at once?** Both are accepted here, and nothing links them. Rain has to be entered for each of the farm's numbers and in each run, or it may be shorn wet, and two runs may each use a day's whole tally. The alternative is to refuse such plans, or to give farms ids.
- **Can contractors be trusted to share the server's memory?** Taken as yes. The limits count emails and not bytes, so one contractor's longest emails can take 1 GB. If that fills the memory, everyone's reports get 507 until that run is deleted. The alternative is a limit in bytes.

## Rules that must always hold
1. No farm is shorn on a day it had rain, or on the day after.
2. Farms keep their planned order, and every sheep is shorn once.
3. No day's sheep exceed the gang's daily tally.
4. Rain pushes the run back only as far as it must, and never brings a farm forward.
5. A farmer gets one email, with the old dates and the new, for each rain report that moved their dates, and none for one that didn't.
6. Only its contractor can change a run or see its farmers' addresses, and one contractor learns nothing of another's runs.
7. Each change to a run adds one to its revision, and a report's id is never used again.
8. Once a farmer's newer email about a run has been offered to the relay, an older one is never offered again.
9. Every email that a farmer is owed is sent, or is in the outbox as waiting or failed, until the contractor clears it as failed or deletes its run.
10. Only a run's contractor can clear its emails, and a waiting email is never cleared.

## Other rules
- A rain report may be for any date, past or to come.
- A report that repeats an earlier one is kept, and moves nothing.
- The gang waits for a wet farm, even if a later farm is dry.
- A farmer is an email address, whatever its capitals. Someone with several farms in a run gets one email that lists each that moved.
- Every farm needs an address, which has to be ASCII.
- A farmer's emails about a run are sent in order. Each waits until the one before it has gone or failed.
- An email fails at once if the relay answers its recipient or its text by saying that the address or the message is bad, as with `550 5.1.1`.
- After any other 5xx reply to its recipient or its text, an email is tried every five minutes. It fails if it's refused while a newer one to that farmer about that run is waiting. A reply to the DATA command counts as one to the text.
- If the relay is given an email's whole text and neither confirms nor refuses it, the email is sent again with the same Message-ID, and fails after five such tries. A 4xx reply counts as refusing. The count is kept through a restart, apart from a try that a crash cut short, or that the disk couldn't record before a shutdown.
- An email fails if it hasn't gone after a week. A relay that's down, a 4xx reply, and a refusal of the greeting, the sign-in or the sender fail nothing sooner.
- A failed email isn't tried again, and stays in the run's outbox until the contractor clears it or deletes the run.
- A slow relay gets five minutes for each reply, and fifteen for them all, before the email is tried again. It gets ten minutes to confirm an email that it has been given.
- Deleting a run drops its unsent emails. Removing its contractor doesn't.
