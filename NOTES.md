# Notes

## Rules that must always hold
1. No farm is planned for a day it had rain, or for the day after, even if the rain was on a closed day. A count is a fact, and is taken on a wet day too.
2. Farms keep their planned order, and each farm's days add up to its flock.
3. No planned day's sheep exceed the gang's daily tally. A count's may.
4. Planned days are as early as they can be, from the day after the latest count. So rain pushes the run back only as far as it must, and never brings a farm forward.
5. Each change to a run sends one email, with the old dates and the new, to each farmer with a farm that it moved and that's unfinished after it, and none to anyone else. A correction counts as moving its own farm from the dates first planned to the board's, if those differ.
6. Only its contractor can change a run, clear its emails or see its farmers' addresses, and one contractor learns nothing of another's runs.
7. Each change to a run adds one to its revision, and a report's id is never used again.
8. Once a farmer's newer email about a run has been offered to the relay, an older one is never offered again.
9. Every email that a farmer is owed is sent, or is in the outbox as waiting or failed, until it's cleared or its run is deleted. A waiting email is never cleared.
10. A count closes its date and all before it. A closed day never changes, unless the count that closed it is replaced or withdrawn.
11. No count is taken for a day that begins with every farm finished.
12. A correction changes nothing on the board but that farm's address and the revision.

## Other rules

### Plans and rain
- Farms may share a day, with no time for travel. A shared day is held to the lowest tally of its farms.
- The gang takes no days off, and waits for a wet farm even if a later one is dry.
- A plan isn't edited, though a count may change a flock and a correction an address. For anything else, the contractor deletes the run and plans the rest of it again, which emails nobody.
- Every farm needs an address, which has to be ASCII.
- A rain report may be for any date, past or to come, and one that repeats another is kept. A late report or withdrawal moves any day that no count has closed, so it may email a farmer dates in the past.

### Counts
- A count may be for any date from the run's start, past or to come. One that an earlier release saved against rule 11 can be withdrawn, but not replaced.
- A farm is finished when the closed days, counted or assumed, leave it no sheep. Today's date doesn't finish one.
- A count's farms are taken in the order given, so a list that's out of order or repeats a farm gets 409. A `left` of null gets 400.
- A replacement is judged as if the count that it replaces had never been entered, apart from the earlier days that it recorded. One that changes nothing still adds one to the revision.
- The limit of 1,000 days of shearing goes by whole flocks, shorn sheep included, and each farm's tally. It doesn't go by the days that the gang took.

### Emails
- A farmer is an email address, whatever its capitals. Someone with several farms in a run gets one email that lists each that moved.
- A farmer's emails about a run are sent in order. Each waits until the one before it has gone or failed.
- An email fails in just these four ways, and then isn't tried again unless a correction passes it on. A reply to the DATA command counts as one to the text.
  - It fails at once if the relay answers its recipient or its text with a code for a bad address or message. Those are 5.1.1 to 5.1.4, 5.1.6, 5.1.10, 5.2.1 to 5.2.3, 5.3.4 and 5.6.x after any 5xx but 503 and 530, and 5.0.0 after 501, 550 to 553 and 556. A code only counts if it comes first in the reply's words.
  - After any other 5xx reply to its recipient or its text, it fails if a newer email to that farmer about that run is waiting. Otherwise it's tried every five minutes.
  - It fails after five tries in which the relay is given its whole text and neither confirms nor refuses it. Each copy has the same Message-ID, and a 4xx reply counts as refusing. The count is kept through a restart, apart from a try that a crash cut short, or that the disk couldn't record before a shutdown.
  - It fails if it hasn't gone after a week, whatever the trouble. One whose week ran out while the service was off still gets one try.
- Email goes more slowly while the relay is down or is putting many off, so a refused email may then take more than 15 minutes to make way for a newer one.
- A slow relay gets five minutes for each reply, and fifteen for them all, before the email is tried again. It gets ten minutes to confirm an email that it has been given.
- Removing a contractor keeps their runs, and their waiting emails still go.

### Corrections
- A farm's dates as first planned are those with the flocks as booked, no rain and no counts. What its farmer has already been told makes no difference.
- A correction's email opens "Your shearing has moved since it was first planned." It has the usual subject, with the correction's revision.
- An email that's passed on gets a fresh week, five fresh copies and a new Message-ID. A change of capitals alone passes nothing on.
- An email is overtaken if the new address has already been offered a newer one about the run, as it may have been if it's another farm's too, or was used before. It's also overtaken if the relay took a newer one for the old address, since the farmer would be left with old dates. Newer ones that only bounced there are passed on with it.
- An email has been offered once the relay is asked to take it for its recipient. A try that ends sooner, as when the relay is down, doesn't count, unless it's still under way or its end couldn't be saved. One that a shutdown or a crash cut short may count.
- Emails that are passed on take their places among the new address's by update number. So a farmer may get two with the same number, and the one that's waiting behind counts as the newer.
- A try at the old address that has already begun can't be called back, so that email may reach both addresses. If the old address is put back, its emails wait for that try to end.
- The release before corrections didn't record what it had sent. In a run that it planned, each address is taken to have been offered every update before the first correction, apart from those behind a waiting email, unless a later release has since sent it one. What that release sent to the old address holds nothing back.
