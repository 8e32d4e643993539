# Notes

## Rules that must always hold
1. No farm is planned for a day it had rain, or for the day after, even if the rain was on a closed day. A count is a fact, and is taken on a wet day too.
2. Farms keep their planned order, and each farm's days add up to its flock.
3. No planned day's sheep exceed the gang's daily tally. A count's may.
4. Planned days are as early as they can be, from the day after the latest count. So rain pushes the run back only as far as it must, and never brings a farm forward.
5. Each change to a run's reports or counts sends one email, with the old dates and the new, to each farmer with a farm that it moved and that's unfinished after it, and none to anyone else.
6. Only its contractor can change a run, or see or correct its farmers' addresses, and one contractor learns nothing of another's runs.
7. Each change to a run adds one to its revision, and a report's id is never used again.
8. Once a farmer's newer email about a run has been offered to the relay, an older one is never offered again.
9. Every email that a farmer is owed is sent, or is in the outbox as waiting or failed, until the contractor clears it as failed or deletes its run.
10. Only a run's contractor can clear its emails, and a waiting email is never cleared.
11. A count closes its date and all before it. A closed day never changes, unless the count that closed it is replaced or withdrawn.
12. A correction changes nothing on the board but that farm's address and the revision.
13. Correcting an unfinished farm that has moved sends its farmer one email with the board's dates, and no other correction makes an email.
14. No count is taken for a day that begins with every farm finished.

## Other rules
- Each farm has its own daily tally.
- Farms may share a day, with no time for travel. A shared day is held to the lowest tally of its farms.
- The gang takes no days off.
- A plan isn't edited, though a count may change a flock and a correction an address. For anything else, the contractor deletes the run and plans the rest of it again, and neither of those emails anyone.
- A rain report may be withdrawn, and the farmers whose dates then move back are emailed once.
- A rain report may be for any date, past or to come. A late report or withdrawal moves any day that no count has closed, so it may email a farmer dates in the past.
- A report that repeats an earlier one is kept, and moves nothing.
- The gang waits for a wet farm, even if a later farm is dry.
- A count may be for any date from the run's start, past or to come. Rule 14 goes by the days that the count would record as assumed too. A count that was saved before that rule stays, and can be withdrawn but not replaced.
- A farm is finished when the closed days, counted or assumed, leave it no sheep. Today's date doesn't finish one.
- A count's farms are taken in the order given, so a list that's out of order or repeats a farm gets 409. A `left` of null gets 400.
- A replacement is judged as if the count that it replaces had never been entered, apart from the earlier days that it recorded. One that changes nothing still adds one to the revision.
- The limit of 1,000 days of shearing goes by whole flocks, shorn sheep included, and each farm's tally. It doesn't go by the days that the gang took.
- A farmer is an email address, whatever its capitals. Someone with several farms in a run gets one email that lists each that moved.
- Every farm needs an address, which has to be ASCII.
- A farmer's emails about a run are sent in order. Each waits until the one before it has gone or failed.
- An email fails at once if the relay answers its recipient or its text by saying that the address or the message is bad, as with `550 5.1.1`. A reply to the DATA command counts as one to the text.
- The codes that say so are 5.1.1 to 5.1.4, 5.1.6, 5.1.10, 5.2.1 to 5.2.3, 5.3.4 and 5.6.x after any 5xx but 503 and 530, and 5.0.0 after 501, 550 to 553 and 556. So `550 5.0.0` fails an email at once, since the outbox shows it and a correction can tell the farmer again. A code only counts if it comes first in the reply's words. A reply with no such code never fails an email at once, whatever it says.
- After any other 5xx reply to its recipient or its text, an email is tried every five minutes. It fails if it's refused while a newer one to that farmer about that run is waiting.
- Email goes more slowly while the relay is down or is putting many off, so a refused email may then take more than 15 minutes to make way.
- If the relay is given an email's whole text and neither confirms nor refuses it, the email is sent again with the same Message-ID, and fails after five such tries. A 4xx reply counts as refusing. The count is kept through a restart, apart from a try that a crash cut short, or that the disk couldn't record before a shutdown.
- An email fails if it hasn't gone after a week. One whose week ran out while the service was off still gets one try. A relay that's down, a 4xx reply, and a refusal of the greeting, the sign-in or the sender fail nothing sooner.
- A failed email isn't tried again unless a correction passes it on. It stays in the run's outbox until then, or until the contractor clears it or deletes the run.
- A slow relay gets five minutes for each reply, and fifteen for them all, before the email is tried again. It gets ten minutes to confirm an email that it has been given.
- Deleting a run drops its unsent emails. Removing its contractor doesn't.

### Corrections
- A farm has moved if its start or finish isn't as first planned, which is with the flocks as booked, no rain and no counts. What its farmer has already been told makes no difference.
- A correction's email opens "Your shearing has moved since it was first planned." It has the usual subject, with the correction's revision. It follows any emails that are passed on, and is like any other from then on.
- A correction that leaves no farm in the run with the old address passes that address's waiting and failed emails on to the new one, each with a fresh week, five fresh copies and a new Message-ID. A change of capitals alone passes nothing on.
- An email isn't passed on if the new address has already been offered a newer one about the run, as it may have been if it's another farm's too, or was used before. Nor is it if the relay took a newer one for the old address, since the farmer would be left with old dates. Newer ones that only bounced there are passed on with it, in order. An email that's overtaken in either way stays in the outbox as it was.
- An email has been offered once the relay is asked to take it for its recipient. A try that ends sooner, as when the relay is down, doesn't count, unless it's still under way or its end couldn't be saved. One that a shutdown or a crash cut short may count.
- Emails that are passed on take their places among the new address's by update number. So a farmer may get two with the same number, and the one that's waiting behind counts as the newer.
- A try at the old address that has already begun can't be called back, so that email may reach both addresses. If the old address is put back, its emails wait for that try to end.
- The release before corrections didn't record what it had sent. In a run that it planned, each address is taken to have been offered every update before the first correction, apart from those behind a waiting email, unless this release has since sent it one. What that release sent to the old address holds nothing back.
