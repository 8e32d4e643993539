# Reviews

## 2027-01-07, of 079dfa5

One small bug, and seven gaps for the owner to decide.

All of this was tried on the built server, with a TLS relay on loopback:
- 6,250 random reports, counts and withdrawals, against a model written for this review. Every board agreed, and so did who was emailed.
- 5,600 reports and corrections from six callers at once, with bounces and four kills. Every report that moved a farm had an email sent or in the outbox, and none was sent after a newer one.
- Odd addresses, names, numbers, JSON and cursors, a stranger, repeated keys, live events, the sheet and the gang's link.
- Corrections while the relay was down, slow, bouncing or putting emails off.
- The largest run, with 1,000 reports and 200 corrections, each under its own key. No request took over 0.1 s.
- The last release's data, which opens. A second server on the same data, and a journal cut short, are both refused.

The cases below use the README's run, Autumn. Dates are in March 2027, and addresses are at example.com.

### Bug: a try that never reached the recipient holds an email back, if a correction came during it
It's rare, since an address has to leave the run during a try and come back later.

1. The relay answers `550 5.1.1` for isle@. Enter rain at Isle on March 4. Update 1 fails.
2. The relay now takes connections, but doesn't greet. Enter rain at Isle on March 6. The try of update 2 waits.
3. Change Isle's address to other@. Both emails are passed on.
4. The relay answers each waiting connection with `421`, and goes down. It was never given a recipient for update 2.
5. Two seconds later, change Isle's address back to isle@. Restart, with the relay up and taking everything.

**Right answer:** isle@ gets update 1 and then update 2, and other@ gets nothing. NOTES.md says that a try that ends before the recipient "doesn't count, unless it's still under way or its end couldn't be saved". This one had ended, and the disk was fine. With steps 3 and 4 swapped, the program does give this answer.

**What it did:** after step 5, update 1 was still waiting for other@, which no farm has. It was sent there, and isle@ got only update 2. The outbox was then empty, so nothing showed that the farmer had missed one.

### Gaps for the owner to decide
Each follows the ticket, README.md or NOTES.md, but could hurt a user. The worst come first.

1. **An email is held back by a newer one about a different farm.** This is the open question in NOTES.md. One farmer has Glen (glen@) and Isle (glne@, which bounces). Enter rain at Isle on March 4, and at Glen on March 1, and correct Isle to glen@. Update 1 stays failed, and update 2 is only about Glen. So the farmer is never told that Isle moved from 4 to 6, and the correction's 200 doesn't say so. If update 1 is still waiting, as after a `450`, it goes on being tried at glne@, and leaves the outbox if it's taken there. Should the farmer get an email with the farm's present dates?
2. **Correcting a neighbor's address, or two that were swapped, leaves a farmer untold.** Plan Glen with hill@ and Hill with glen@. With the relay down, enter rain everywhere on March 1, and correct both. glen@ then gets both farms' emails, hill@ gets none, and the outbox is empty. Likewise, if Isle was planned with glen@, a waiting email about Isle alone still goes to glen@ after the correction. Should an email follow its farm?
3. **Only a bounce that the relay gives at once is seen.** Many relays take an email and bounce it later. When the relay took Hill's update 1 for hil@, the outbox was empty, and the correction sent hill@ nothing.
4. **An email that's passed on can leave a farmer with old dates.** On the last release, Hill's update 1 (now 3 to 6) bounced, and its update 2 (now 3 to 8) was sent. After the upgrade, a correction sent the new address only update 1, while the board said 3 to 8. In any run, a failed email is also passed on after a count has finished its farm.
5. **A count with the wrong year silently closes the whole run.** An empty count for 2028-03-02 gets 201, and finishes every farm. Rain on 2027-03-03 then gets 201, moves nothing and emails nobody, though the gang is due at Hill that day.
6. **A correction doesn't stop a try that hasn't named its recipient yet.** The relay greeted two seconds after Hill was corrected, and update 1 went to both hil@ and hill@. If the address is put back during such a try, it gets the email twice, under two Message-IDs.
7. **A farm in two runs isn't linked.** Rain at Glen on March 1 in one run left it planned for March 1 in the other.

The 413 for over 64 MiB of the last release's emails is as README.md says, and changes nothing. It took 800 of the longest emails, so it's unlikely to hurt anyone.
