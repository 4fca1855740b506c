# Reviews

## 2027-01-07, at 1bb4719
One small bug, in invitations. I found none in tags, lookups, transfers or removals.

### Bug: a withdrawn invitation lets its owner in, if its mail was still waiting
**Input,** with school 1, and `SMTP` naming a relay that answers 421 for now:
1. The manager sends `POST /technicians` with `{"email": "cy@oak.example", "school_id": 1}`. The mail
   fails, and waits to be tried again.
2. Before its next try, the manager sends `POST /technicians/:id/disable`, and then `/enable`. Both
   get 204. Nobody invites Cy again.
3. The relay comes back.

**Right answer:** Cy gets no code that works. NOTES.md says "Disabling someone withdraws their
invitation, so once they're enabled they need a new one." That's what happens if the mail went out
before step 2: its code gets 403.

**What it did:** it mailed the withdrawn invitation. `POST /password` with its code got 204, Cy's login
got 200, and Cy's `POST /batches` got 201.

I saw the code work four times, once across a restart, and once with Cy disabled for five seconds
after the relay had been down for 34. It didn't happen when a try fell while Cy was disabled. The wait
between tries doubles up to an hour, so a longer outage leaves more time for it.

### For the owner to decide
README.md or NOTES.md names each of these gaps, or comes close. I tried each, and it could hurt someone.
1. **A school can accept something other than what was sent.** While a transfer was pending, Oak
   removed its Laptop and recorded a Broken chair under that tag. Elm's accept got 200, with no sign of
   the change. A school that accepts a tag with no asset can't send it back (409) until it records one.
2. **A removed asset's tag isn't on its batch's sheet if it has moved,** though the ticket says it is.
   It stays with the new school, on the transfer's sheet. This is NOTES.md's first open question.
3. **A restore can mail a withdrawn invitation.** If its mail was waiting at the backup, the first
   start mails a code that works, even after README.md's statements. The manager can't disable that
   person again until the service is running.
4. **A restore gives a lost school's id to the next new school.** The log's transfers name schools only
   by id, so its older lines then point to the wrong one.
5. **A manager who leaves can keep a technician's access,** by inviting a second address of their own
   first. Its code and its login worked after the handover.
6. **A start with the old `MANAGER_EMAIL` hands the office back,** and the new manager gets 403.
7. **A copy from before removals keeps serving after the upgrade.** It listed a removed asset's tag, and
   sent it to another school, which accepted it.
8. **Anyone can use up an address's 60 resets an hour,** and `/forgot` then gets 429. Behind a proxy with
   no `STET_BEHIND_PROXY`, or at a school with one outside address, that stops everyone there.
9. **Nothing tells the manager that an invitation wasn't delivered.** When the relay refused one (550,
   or an address that isn't ASCII), the request had got 201, and only the log said so.

### What I tried
All of it was on the built program, with Postgres 15.
- Odd text and edge values in assets, schools' names, addresses, passwords, lookups, ids, counts and
  paging, and the last two tag numbers.
- Strangers, another school's technicians, a moved technician, and repeats under an `Idempotency-Key`.
- Up to 64 callers on two copies, including the limit on orders, and the ticket's case 7 raced 200
  times. Then about 40,000 random requests through five kills. No number was repeated or skipped, and
  each tag's school agreed with the accepted transfers.
- 300,000 assets, 60,000 transfers and 40,000 removals. Requests kept their speed, but for a batch's
  sheet, which took 200 ms and not 14 between my bulk load and Postgres's next `analyze`.
- A relay that's slow, down or refusing, 100 invitations in a row, a handover, an upgrade, a restore,
  and `truncate`, which the database refuses. `/login` and `/forgot` took the same time whether or not
  the address had an account.
