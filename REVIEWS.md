# Reviews

## 2027-01-07, of 079dfa5

One small bug, and seven gaps for the owner to decide.

All of this was tried on the built server, with a TLS relay on loopback:
- 6,250 random reports, counts and withdrawals, against a model written for this review. Every board agreed, and so did who was emailed.
- 5,600 reports and corrections from six callers at once, with bounces and four kills. Every report that moved a farm had an email sent or in the outbox, and none was sent after a newer one.
- Odd addresses, names, numbers, JSON and cursors, a stranger, repeated keys, live events, the sheet and the gang's link.
- Corrections while the relay was down, slow, bouncing or putting emails off.
- The largest run, with 1,000 reports and 200 corrections, each under its own key. No request took over 0.1 s.
- The last release's data, which opens. A second server on the same data, and a journal cut short, are both refused.

The cases below use the README's run, Autumn. Dates are in March 2027, and addresses are at example.com.

### Bug: a try that never reached the recipient holds an email back, if a correction came during it
It's rare, since an address has to leave the run during a try and come back later.

1. The relay answers `550 5.1.1` for isle@. Enter rain at Isle on March 4. Update 1 fails.
2. The relay now takes connections, but doesn't greet. Enter rain at Isle on March 6. The try of update 2 waits.
3. Change Isle's address to other@. Both emails are passed on.
4. The relay answers each waiting connection with `421`, and goes down. It was never given a recipient for update 2.
5. Two seconds later, change Isle's address back to isle@. Restart, with the relay up and taking everything.

**Right answer:** isle@ gets update 1 and then update 2, and other@ gets nothing. NOTES.md says that a try that ends before the recipient "doesn't count, unless it's still under way or its end couldn't be saved". This one had ended, and the disk was fine. With steps 3 and 4 swapped, the program does give this answer.

**What it did:** after step 5, update 1 was still waiting for other@, which no farm has. It was sent there, and isle@ got only update 2. The outbox was then empty, so nothing showed that the farmer had missed one.

### Gaps for the owner to decide
Each follows the ticket, README.md or NOTES.md, but could hurt a user. The worst come first.

1. **An email is held back by a newer one about a different farm.** This is the open question in NOTES.md. One farmer has Glen (glen@) and Isle (glne@, which bounces). Enter rain at Isle on March 4, and at Glen on March 1, and correct Isle to glen@. Update 1 stays failed, and update 2 is only about Glen. So the farmer is never told that Isle moved from 4 to 6, and the correction's 200 doesn't say so. If update 1 is still waiting, as after a `450`, it goes on being tried at glne@, and leaves the outbox if it's taken there. Should the farmer get an email with the farm's present dates?
2. **Correcting a neighbor's address, or two that were swapped, leaves a farmer untold.** Plan Glen with hill@ and Hill with glen@. With the relay down, enter rain everywhere on March 1, and correct both. glen@ then gets both farms' emails, hill@ gets none, and the outbox is empty. Likewise, if Isle was planned with glen@, a waiting email about Isle alone still goes to glen@ after the correction. Should an email follow its farm?
3. **Only a bounce that the relay gives at once is seen.** Many relays take an email and bounce it later. When the relay took Hill's update 1 for hil@, the outbox was empty, and the correction sent hill@ nothing.
4. **An email that's passed on can leave a farmer with old dates.** On the last release, Hill's update 1 (now 3 to 6) bounced, and its update 2 (now 3 to 8) was sent. After the upgrade, a correction sent the new address only update 1, while the board said 3 to 8. In any run, a failed email is also passed on after a count has finished its farm.
5. **A count with the wrong year silently closes the whole run.** An empty count for 2028-03-02 gets 201, and finishes every farm. Rain on 2027-03-03 then gets 201, moves nothing and emails nobody, though the gang is due at Hill that day.
6. **A correction doesn't stop a try that hasn't named its recipient yet.** The relay greeted two seconds after Hill was corrected, and update 1 went to both hil@ and hill@. If the address is put back during such a try, it gets the email twice, under two Message-IDs.
7. **A farm in two runs isn't linked.** Rain at Glen on March 1 in one run left it planned for March 1 in the other.

The 413 for over 64 MiB of the last release's emails is as README.md says, and changes nothing. It took 800 of the longest emails, so it's unlikely to hurt anyone.

## 2027-01-07, of 5b3bf9d

The code is the same as above, so this looks where that review didn't. It found three places where an email is given up at a different time than NOTES.md says, and five more gaps. Only the first bug keeps an email from a farmer. For the other two, the owner may prefer to change the note. No saved data was lost, and nothing panicked.

Tried on the built server, with a TLS relay on loopback:
- About 70 replies from the relay, at every step from the greeting to QUIT, and a refused sign-in. Odd names, as they arrive in an email.
- The five unconfirmed copies, across kills and shutdowns, and five more after a correction.
- Up to 2,000 emails put off beside good ones, stalled tries, 200 refused emails making way, and a shutdown in the middle of sending.
- Full memory, writes that fail during a try, and a data folder that's replaced while in use or reached through a link.
- 3,000 tries at counts, rain and withdrawals, from six callers at once. Each farmer got just the emails that the boards called for, in order.
- The limits of 500 runs and 10,000 emails, and 120,000 emails dropped with their runs ahead of a good one.
- Data from two earlier releases, 77950ae and e80f77f, with waiting and failed emails. Both open, and both releases then refuse the upgraded data.
- Odd `CONTRACTORS`, misspelled fields, and odd requests for the gang's link, whose code was in neither the log nor the data.

The week's limit was tried on a simulated clock, in tests that aren't committed. Backups, and a disk that's really full, weren't tried.

The cases use the README's run, Autumn, as above.

### Bug 1: a plain 550 that isn't about the farmer fails every email at once
**Input:** the relay answers each recipient with `550 Sender verify failed`. Enter rain everywhere on March 1. Then let the relay take everything, and restart.

**Right answer:** all three emails wait, and then go. NOTES.md fails an email at once only if the relay says "that the address or the message is bad". Any other 5xx to a recipient is tried every five minutes, and a refusal of the sign-in or the sender fails nothing before the week is up. The program does wait after `550 5.7.1 Sender verify failed`.

**What it did:** all three were `failed` within a second, after one try each, and no farmer was emailed. They do show in the outbox. `550 SMTP AUTH is required`, `550 relay not permitted` and `550 Hourly sending limit exceeded` also fail an email at once. Only their words tell these from `550 No such user`, so the owner may have to choose which way a plain 550 goes.

### Bug 2: `550 5.1.1` to an email's text doesn't fail it
**Input:** the relay takes the recipient, and answers the text with `550 5.1.1 User unknown`. Enter rain at Isle on March 4.

**Right answer:** the email is `failed`. NOTES.md says that it fails at once if the relay answers "its recipient or its text" in that way, and gives this very code.

**What it did:** the email stayed `waiting`, and was given to the relay again five minutes later. Clearing gave `{"cleared": 0}`. On the simulated clock it failed only when its week was up, so the contractor isn't shown in time that the address is bad. That reply to DATA leaves it waiting too. `is_final` in src/giving_up.tests expects this, so that test and the note disagree.

### Bug 3: an email is still sent when its week is long past
**Input,** on the simulated clock: plan Glen alone. With the relay down, enter rain on March 1, and cut the server's power. Start it 30 days later, with the relay up.

**Right answer:** the email is `failed`, and isn't sent. NOTES.md says that "an email fails if it hasn't gone after a week".

**What it did:** it sent the month-old email, and the outbox was empty.

### More gaps for the owner to decide
Each follows the tickets, README.md or NOTES.md. The worst come first.

1. **A failed email can't be sent again to the same address.** After bug 1, correcting Glen to glen@ gets 200 and sends nothing. Changing the address to another and back sent the email to the other. So once the relay is mended, the only safe course is to ring every farmer. Should the outbox have a way to try again?
2. **Withdrawing a count and entering it again can lose days of work.** Plan Glen with 4,000 sheep, and count March 3: Glen 800. March 1 and 2 are `assumed`, and Glen finishes on the 5th. Enter rain at Glen on March 1, which moves nothing. Withdraw the count, and enter the same one. It gets 201, but the 1,600 sheep of March 1 and 2 are now unshorn, and Glen finishes on the 7th. This matters because it's the only way to reach an earlier count.
3. **Mending an earlier count emails farmers dates that were never meant.** Count Glen 500 on March 1 and on March 2. On March 3, count Glen 400 with `left` 0, and Hill 300. To change the first to 510, withdraw the last two, replace it, and enter them again. Every date ends as it began, but Hill and Isle are each told that the gang is earlier, and then that it isn't. Should an earlier count be replaceable in one change?
4. **A farmer's last email can differ from the board, for a farm that's unfinished.** Enter rain at Hill on March 4, so Hill is told 3 to 6. Count March 4: Hill 400, which finishes it. Withdraw the rain, and then the count. Hill is planned for 3 to 4, and was never told so.
5. **An ordinary shutdown can hold an email back, as in the first review's bug.** Follow its steps 1 and 2. Then stop the relay listening, send the server SIGTERM, and start it. Change Isle to other@ and back. Update 1 stays waiting for other@, though the relay was never given a recipient for update 2. NOTES.md allows this when a try's end "couldn't be saved", but the disk was fine.
