# Reviews

## 2027-01-07, at 1bb4719
One small bug, in invitations. I found none in tags, lookups, transfers or removals.

### Bug: a withdrawn invitation lets its owner in, if its mail was still waiting
**Input,** with school 1, and `SMTP` naming a relay that answers 421 for now:
1. The manager sends `POST /technicians` with `{"email": "cy@oak.example", "school_id": 1}`. The mail
   fails, and waits to be tried again.
2. Before its next try, the manager sends `POST /technicians/:id/disable`, and then `/enable`. Both
   get 204. Nobody invites Cy again.
3. The relay comes back.

**Right answer:** Cy gets no code that works. NOTES.md says "Disabling someone withdraws their
invitation, so once they're enabled they need a new one." That's what happens if the mail went out
before step 2: its code gets 403.

**What it did:** it mailed the withdrawn invitation. `POST /password` with its code got 204, Cy's login
got 200, and Cy's `POST /batches` got 201.

I saw the code work four times, once across a restart, and once with Cy disabled for five seconds
after the relay had been down for 34. It didn't happen when a try fell while Cy was disabled. The wait
between tries doubles up to an hour, so a longer outage leaves more time for it.

### For the owner to decide
README.md or NOTES.md names each of these gaps, or comes close. I tried each, and it could hurt someone.
1. **A school can accept something other than what was sent.** While a transfer was pending, Oak
   removed its Laptop and recorded a Broken chair under that tag. Elm's accept got 200, with no sign of
   the change. A school that accepts a tag with no asset can't send it back (409) until it records one.
2. **A removed asset's tag isn't on its batch's sheet if it has moved,** though the ticket says it is.
   It stays with the new school, on the transfer's sheet. This is NOTES.md's first open question.
3. **A restore can mail a withdrawn invitation.** If its mail was waiting at the backup, the first
   start mails a code that works, even after README.md's statements. The manager can't disable that
   person again until the service is running.
4. **A restore gives a lost school's id to the next new school.** The log's transfers name schools only
   by id, so its older lines then point to the wrong one.
5. **A manager who leaves can keep a technician's access,** by inviting a second address of their own
   first. Its code and its login worked after the handover.
6. **A start with the old `MANAGER_EMAIL` hands the office back,** and the new manager gets 403.
7. **A copy from before removals keeps serving after the upgrade.** It listed a removed asset's tag, and
   sent it to another school, which accepted it.
8. **Anyone can use up an address's 60 resets an hour,** and `/forgot` then gets 429. Behind a proxy with
   no `STET_BEHIND_PROXY`, or at a school with one outside address, that stops everyone there.
9. **Nothing tells the manager that an invitation wasn't delivered.** When the relay refused one (550,
   or an address that isn't ASCII), the request had got 201, and only the log said so.

### What I tried
All of it was on the built program, with Postgres 15.
- Odd text and edge values in assets, schools' names, addresses, passwords, lookups, ids, counts and
  paging, and the last two tag numbers.
- Strangers, another school's technicians, a moved technician, and repeats under an `Idempotency-Key`.
- Up to 64 callers on two copies, including the limit on orders, and the ticket's case 7 raced 200
  times. Then about 40,000 random requests through five kills. No number was repeated or skipped, and
  each tag's school agreed with the accepted transfers.
- 300,000 assets, 60,000 transfers and 40,000 removals. Requests kept their speed, but for a batch's
  sheet, which took 200 ms and not 14 between my bulk load and Postgres's next `analyze`.
- A relay that's slow, down or refusing, 100 invitations in a row, a handover, an upgrade, a restore,
  and `truncate`, which the database refuses. `/login` and `/forgot` took the same time whether or not
  the address had an account.

## 2027-01-07, a second review, at f984c33
One small bug, in handing the office over. I found none in tags, lookups, transfers or removals, but
see gap 10, by which a number can be issued twice. No code has changed since the first review, so its
bug and its gaps still stand.

### Bug: a start that's refused can still hand the office back to a former manager
**Input:**
1. Start with `MANAGER_EMAIL=office@district.example`, and stop. Start with `new@district.example`,
   sign in as that manager, and leave this copy running. The former manager's login gets 403.
2. Start a second copy on a free port, with `MANAGER_EMAIL=office@district.example` and
   `STET_CORES=auto`. It prints `STET_CORES has an invalid value` and exits with 2, having served nothing.

**Right answer:** new@district.example is still the manager. README.md says that the manager is "the
one whom `MANAGER_EMAIL` named at the latest successful start". That's what happens if the second copy
is refused for its `PORT`, `HOSTS`, `SMTP` or `SQL_POOL`.

**What it did:** on the running copy, the new manager's session got 401, and their login 403. The
former manager signed in, and their `POST /technicians` got 201.

I saw the same with `STET_CORES` as `1.5` and `500m`. It didn't happen when the address had no account
yet. It's small, since it takes a former manager's address and a wrong value for a setting that
README.md doesn't list, and a start that succeeded would have handed the office back too (gap 6).

### For the owner to decide
These go on from the first review's nine. I tried each.

10. **A restore can issue numbers twice, if the log had stopped being written.** README.md says that the
    log can miss one order, but it can miss any number, while orders still get 201. After a backup, I
    sent the log to a full device, and Ann ordered 12 batches of 1,000 for Oak. I restored with
    README.md's statements. Elm's next order got 10100037 to 10110024, which Oak already had. The same
    happened when the log's reader had stalled and the service was then killed, and not with a working
    log. This breaks rule 4, but takes more than 10,000 tags that aren't in the log. It's listed here
    because dropping lines is the server library's way of logging. README.md doesn't say what to do if
    the log is short or lost.
11. **Nothing records which asset was removed.** The log says who sent a `DELETE /assets/:tag`, but not
    the tag. Nor does it say which technician was moved, or where. So a removal by mistake can't be
    traced, and after a restore, README.md's "remove it again" and "move them again" rely on memory.
12. **Anyone at the manager's address can keep them from signing in.** While eight callers guessed at
    the manager's password, the right one got 429 from that address, seven times out of seven in a
    minute. It worked from another address. As in gap 8, a whole school or proxy may share one.
13. **A stranger can keep an invitation open without end.** Each `/forgot` for that address ends its
    code, and mails one with seven more days. I aged the stored code by six days, five times over, and
    the last code worked. So an invitation to a wrong address needn't run out, and has to be disabled.
14. **`/healthz` gives 200 while the database can't be reached,** though README.md calls it a readiness
    check. Every other route that I called got 503, so a load balancer would keep using such a copy.

### What I tried
All of it was on the built program, with Postgres 15.
- About 60 starts with a wrong or odd setting and another manager's address, beside a running copy.
- A database that refuses connections, goes silent, or loses three in ten replies to a commit. The
  service recovered by itself, and 100 orders that were retried under their keys made 100 batches.
- Upgrades from the first version and from the one before removals: killed partway, on two copies at
  once, and beside a long transaction such as a backup's. Sessions, codes and keys still worked.
- All nine million tags, nearly all loaded by SQL, with 1.8 million assets, 3,000
  schools, and a page of 100 transfers of 1,000 tags. Reads took under 60 ms, and 5,000 random lookups
  agreed with a separate Damm check.
- Transfers of 1,000 tags while their assets were being recorded. No request failed.
- Logins that race a reset or a disabling, and a request whose sender is moved, logged out or disabled
  while its body is on the way. Many invitations or resets for one address at once, on two copies.
- `/forgot` for a withdrawn invitation, addresses that look alike, a key that's used again after a move
  or for another tag, odd paths and methods, forging an `issued batch` line in the log, and README.md's
  example as it's written.
