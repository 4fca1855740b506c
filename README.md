# Check-digit asset tags
A school district sticks a numbered label on every laptop, projector and tool. This service issues
those numbers in batches, hands each batch over as a CSV sheet for the label printer, and finds the
asset when someone types its tag. A tag is eight digits, the last of which is a Damm check digit. If a
typed tag fails the check, the lookup suggests the issued tags that are one slip away.

The district's office manager invites each school's technicians by mail. They order labels, record
equipment under its tags, list it, transfer it to other schools, and remove it when it's gone. They do
all of that over HTTP, and the data is kept in Postgres.

## Ordering your first labels
You need Stet, Postgres 14 or later, and curl 7.82 or later. Run all of these commands in one shell, in
the project's folder. The first ones build the service and start it on a development database, which
the example expects to be new. Its mails go to tags.log.

    stet build
    MANAGER_EMAIL=office@district.example MANAGER_PASSWORD='choose a long password' \
      MAIL_FROM=tags@district.example SMTP=log kit/bin/with-database tmp/main > tags.log 2>&1 &
    server=$!
    api=http://127.0.0.1:8080
    curl -s --retry 30 --retry-delay 1 --retry-connrefused $api/healthz

The manager signs in, adds a school, and invites Ann to be its technician.

    log_in() { curl -s $api/login --json "$1" | sed 's/.*"token":"\([^"]*\)".*/\1/'; }
    manager_token=$(log_in '{"email": "office@district.example", "password": "choose a long password"}')
    as_manager() { curl -s -w '\n' -H "Authorization: Bearer $manager_token" "$@"; }

    as_manager $api/schools --json '{"name": "Oak High"}'
    as_manager $api/technicians --json '{"email": "ann@oak.example", "school_id": 1}'

Ann waits for her mail, chooses a password with the code in it, and signs in.

    until grep -q 'Code: ' tags.log; do sleep 1; done
    code=$(sed -n 's/.*Code: \([A-Za-z0-9_.-]*\).*/\1/p' tags.log)
    curl -s $api/password --json '{"code": "'"$code"'", "password": "a password for Ann"}'
    ann_token=$(log_in '{"email": "ann@oak.example", "password": "a password for Ann"}')
    as_ann() { curl -s -w '\n' -H "Authorization: Bearer $ann_token" "$@"; }

She orders three labels, fetches their sheet, records the laptop that she sticks one on, and looks it up.

    as_ann $api/batches --json '{"school_id": 1, "count": 3}'
    as_ann $api/batches/1/sheet
    as_ann $api/assets/10000012 -X PUT --json '{"description": "Laptop", "location": "Room 12"}'
    as_ann "$api/lookup?tag=10000012"
    as_ann "$api/lookup?tag=10000021"

The sheet has the tags 10000004, 10000012 and 10000020. The first lookup finds the laptop. The second
has two digits swapped, so it suggests 10000012 and 10000020.

Each tag is held by one school, which at first is the one that ordered it. Here Ann sends the laptop to
Elm Middle. The transfer is then pending, and Oak High still holds the laptop.

    as_manager $api/schools --json '{"name": "Elm Middle"}'
    as_ann $api/transfers --json '{"from_school_id": 1, "to_school_id": 2, "tags": ["10000012"]}'
    as_ann $api/transfers

Elm Middle accepts it, prints a label with its own name, records the new room and lists its assets.
When the laptop is scrapped, Elm Middle removes it and keeps the label. The manager can act for any
school, and does so here.

    as_manager $api/transfers/1/accept -X POST
    as_manager $api/transfers/1/sheet
    as_manager $api/assets/10000012 -X PUT --json '{"description": "Laptop", "location": "Room 3"}'
    as_manager $api/schools/2/assets
    as_manager $api/assets/10000012 -X DELETE

When you've finished, stop the service.

    kill $server

## Routes
| Route | Who may call it | What it does |
|-|-|-|
| `POST /login` | Anyone | Takes `email` and `password`, and returns a bearer `token` |
| `POST /forgot` | Anyone | Takes `email`, and mails a code if it has an account |
| `POST /password` | Anyone | Takes an invitation's or a reset's `code`, and a new `password` |
| `POST /logout` | Signed in | Ends the session |
| `GET /lookup?tag=` | Signed in | Its `outcome` is `found` (with `tag`, the `school` that holds it, and `asset`), `not_issued`, or `mistyped` (with `suggestions`, each like a found tag) |
| `GET /schools` | Signed in | Lists the schools |
| `POST /batches` | The school | Takes `school_id` and a `count` of up to 1,000. Send an `Idempotency-Key` header, so that a retry doesn't order a second batch |
| `GET /batches` | The school | Lists its batches, newest first |
| `GET /batches/:id/sheet` | The school | The label sheet, with the columns `tag` and `school`. It leaves out tags that are now held elsewhere |
| `PUT /assets/:tag` | The holding school | Takes `description`, and optionally `serial_number` and `location` |
| `DELETE /assets/:tag` | The holding school | Removes the asset, if there is one, and leaves the tag as an unused label of that school. A removal can't be undone, except by recording the asset again |
| `GET /schools/:id/assets` | The school | Lists the tags that it holds and that have an asset, in number order, each like a suggestion |
| `POST /transfers` | The sending school | Takes `from_school_id`, `to_school_id` and up to 1,000 `tags` that have assets, and an `Idempotency-Key` as for a batch. Returns those three, with `id`, `status`, `sent_at` and `closed_at`. If a tag is refused, the `error` begins with it |
| `GET /transfers` | The school | Lists those from it or to it, newest first, as `pending`, `accepted` or `canceled` |
| `POST /transfers/:id/accept` | The receiving school | It then holds all of the tags, and each asset's `location` is null |
| `POST /transfers/:id/cancel` | Either school | Nothing moves, and the tags can be sent again |
| `GET /transfers/:id/sheet` | The receiving school | Once it's accepted, a label sheet of its tags that this school now holds |
| `POST /schools` | Manager | Takes `name` |
| `POST /technicians` | Manager | Takes `email` and `school_id`, and mails an invitation |
| `GET /technicians` | Manager | Lists them, as `invited`, `active` or `disabled` |
| `PUT /technicians/:id/school` | Manager | Takes `school_id` |
| `POST /technicians/:id/disable`, `/enable` | Manager | Ends or restores their access |
| `GET /healthz` | Anyone | Gives 200 if the service is running |

"The school" means its technicians and the manager. A list has up to 100 `items`, and a `next` to
pass as `?after=` if there are more.

While a transfer is pending, only its assets' locations can change. Removing one, or recording another
description or serial number, gets 409 with the code `in_transfer`. To correct one, cancel the
transfer, correct it, and send it again.

## Running it for a district
Build it with `stet release`, and give the program in out/ these settings.

| Setting | What it is |
|-|-|
| `DATABASE_URL` | The Postgres database. Several copies of the service can share it |
| `MANAGER_EMAIL`, `MANAGER_PASSWORD` | The office manager's address, which has to be the same on every copy. The password is used only if the address is new |
| `MAIL_FROM` | The address that invitations and reset codes come from |
| `SMTP` | The mail relay's HOST:PORT, or `log` to print the mails |
| `SMTP_LOGIN` | user:password@HOST, if the relay needs a login |
| `HOST`, `PORT`, `HOSTS` | Where it listens (127.0.0.1:8080 by default), and the names that it answers to |
| `STET_BEHIND_PROXY` | `https` or `http`, if it's behind a proxy. Without it, everyone shares one address's limits, such as 60 resets an hour |

### Limits to know about
- Only the log shows that an invitation wasn't delivered. The manager's request still gets 201.
- The log doesn't say which asset was removed, or which technician was moved.
- Wrong passwords from the manager's own network address can get the manager's login refused with 429.
- `/healthz` gives 200 even while the database can't be reached.
- A restore can give a lost school's id to the next new school, so an id in the log's older lines may
  then point to the wrong school.

### Handing the office over
The district has one office manager: the one whom `MANAGER_EMAIL` named at the latest successful
start, ignoring case. To hand over, start the service with the new manager's address, and their first
password in `MANAGER_PASSWORD`. Before it serves a request, it shuts out every other manager, and
ends their codes and their sessions on every running copy.

**Give every copy the same `MANAGER_EMAIL`.** A copy that restarts with the old address hands the
office back.

- Schools, batches, assets, technicians, their sessions and their open invitations stay as they
  were. So the new manager should look through `GET /technicians` for anyone who shouldn't be there.
- To undo a mistake, start with the former manager's address. They get the office back, with the
  password that they last had. Sessions and codes that ended stay ended.
- Starting with the present manager's address, or with `MANAGER_EMAIL` unset, changes nobody's access.
- If the address can't be made the manager's, the service exits with 2, names the setting that's
  wrong, and changes nobody's access. That covers a technician's address, text that isn't an address,
  and a new address whose password is missing or not allowed.
- A start that's refused for any other setting changes nobody's access either.

### Upgrading
**Stop every old copy before you start a new one.** Once a new copy has started, an old one won't start
again. But one that's left running goes on by its old rules.

- A version without transfers goes by the school that ordered a tag, so it would name that school in
  lookups and let it print tags that have moved. It also can't record assets.
- A version without removals would still list a tag whose asset was removed, with a null `asset`, and
  let it be sent.
- A version that mailed withdrawn invitations would still mail them.

If the database is from before transfers, the first start gives each asset to the school that ordered
its tag, which took about five seconds for 500,000 of them. A transfer that's pending at an upgrade
keeps its assets from then on. If one of its tags has already lost its asset, it can still be accepted.

A version that mailed withdrawn invitations didn't record whether someone who had been disabled was
invited again. So anyone who was ever disabled under it, and is still listed as `invited`, is mailed no
more codes until you invite them again. **A code that they were mailed before the upgrade goes on
working** until its seven days are up, unless you disable them, or someone asks `/forgot` for another.

### Restoring a backup
Keep the service's log, which has a line for each order, such as `issued batch 7, with tags
10000004 to 10000020`, and for each transfer, such as `sent transfer 4, of 2 tags from school 1 to
school 2` and then `accepted transfer 4`. It can miss any number of them, as when its disk is full,
and you can't tell whether it has. So do all of this at every restore, before you start the service.

1. Ask each school, including any that was added since the backup, for the highest tag on its sheets
   or labels. REPORTED_TAG is the highest of their answers, or 0 if no school has a tag.
2. LAST_BATCH, LAST_TAG and LAST_TRANSFER are the highest of each in the log of any copy, here 7,
   10000020 and 4. Use 0 for any that the log doesn't have, and for all three if there's no log.
3. Check that both tags were copied correctly, since the counter can never be lowered.
4. Run these statements on the restored database.

<!-- test/backups.py runs these. -->

    update st_origin set is_copy = true;
    update tag_counter set next_serial = greatest(next_serial, LAST_TAG / 10 + 1, REPORTED_TAG / 10 + 1) + 10000;
    select setval('batch_id_seq', greatest(max(id), LAST_BATCH) + 100) from batch;
    select setval('transfer_id_seq', greatest(max(id), LAST_TRANSFER) + 100) from transfer;

The first has the next start end every session, code and invitation, even one whose mail was still
waiting, since the backup has some that were ended or used since. Make that start with this version,
however old the backup is.

The second has new numbers begin above the highest tag of the backup, the log and the schools. The
others have batches' and transfers' ids go on above the backup's and the log's. A backup from before
this service had transfers has no table for them, so run the last statement just after the start.

**A tag that's above all three may be issued again,** such as one on a sheet that its school
overlooked, if the log missed that order too. Likewise, an id that the log missed may be given out
again. The statements leave a gap, of 10,000 tags and 100 ids, which only makes that less likely.

All else that was done after the backup is undone. So before you let technicians back in, disable
and move them again, and invite again any who are listed as `invited`. Anyone who changed their
password has the old one back, and should reset it. A label from a lost batch is looked up as
`not_issued` and can't have an asset, so replace it. An asset that was removed since the backup is
back, so remove it again, once any transfer that it's in is closed.

Transfers go back to how they were at the backup, and so does who holds each tag, and in which room.
One that was sent since is gone, and gets 404. One that was pending then is pending again, even if it
has since been accepted or canceled, so close it the same way again. Equipment that has moved since
is looked up at its old school, whatever its new label says, until it's sent and accepted again. The
log says which schools to ask, but not which tags they moved.

A handover since the backup is undone too. So start with `MANAGER_EMAIL` set, and with
`MANAGER_PASSWORD` if the backup is older than that manager's account.

## What's proved, and what's tested
**These are proved** for every tag and every typed number.
- Every tag that the program makes passes the Damm check, and is written and read as exactly its
  digits.
- Any one slip makes a tag fail the check. A slip is changing one digit, or swapping two adjacent
  unequal digits.
- Within a batch, the serial numbers count up by one, so no tag repeats. That two batches never share
  a tag isn't proved, but the database checks it (below).
- A lookup of eight digits, with or without spaces around them, gets an answer unless reading the
  database fails. Anything else is refused.
- A number that passes the check is found if it has been issued, and otherwise isn't.
- For a number that fails the check, the suggestions are exactly the issued tags that are one slip
  away. So if you slip once in typing an issued tag, it's among them.
- Each tag that's found or suggested comes with its own school and asset.

The last three assume that the lookup's SQL returns the right rows, which is only tested. So are the
order of the suggestions, the reply's JSON, and which characters count as spaces.

**These are proved** for every route, including any that's added later.
- Each asks for a sign-in, apart from `/login`, `/forgot`, `/password` and `/healthz`.
- `POST /schools`, and each route under `/technicians`, asks for the manager.

These two cover only what a route asks for. That the server library then turns others away, and never
takes a technician for the manager, is only tested.

**The database checks these on every write,** whichever program sends it.
- A stored tag is eight digits that pass the Damm check, and is below the counter.
- No number is stored twice, and a tag is never changed or deleted. The counter never goes down, and
  can't be deleted.
- A batch has exactly the tags from its first to its last, and its count is how many those are.
- A batch is never changed or deleted.
- A tag has exactly one school, which starts as its batch's. It changes school only when a transfer
  from that school is accepted, in the same transaction as all of that transfer's tags. So removing
  its asset never moves it.
- A tag with no description has no serial number or location either, so an asset can't be half
  removed. That `DELETE` does remove it is only tested.
- A tag is in at most one pending transfer. A transfer's schools and tags never change, it's never
  deleted, and once it's closed it never changes at all.
- An asset's description and serial number don't change while its tag is in a pending transfer, or
  as it joins or leaves one. That the request then gets 409 is only tested.

When the rules about tags were added, the tags that were already stored were put through the Damm check, but
weren't compared with their batches or the counter. Writing tags by direct SQL isn't supported.

**The compiler checks** that a statement gets each table from src/access.stet, that only
src/technicians.stet can invite someone, and that nothing can call the library's ways to sign up. Only
src/account_mail.stet can mail a code. Only src/office.stet can add a manager, or get the library's
permission to change any account.

**These are only tested.**
- The check's table is Damm's own. It's compared with published examples, and the database's copy is
  compared with the program's.
- The lookup's query finds the issued tags, with the right school and asset. Whole replies are
  compared with a plain list, after generated orders, assets and moves.
- Batches take turns at the counter, through races, crashes and retries, and a sheet has its batch's
  tags.
- Only the right people can send, accept, cancel and print a transfer, its refusals come in order, and
  accepting clears the rooms. Lookups, lists and sheets are compared with a plain model after generated
  transfers and removals.
- Only the holding school can remove an asset. It's then in no lookup or list and can't be sent, and
  nothing under another tag changes. That includes assets from before removals.
- When transfers or removals race, or the service crashes, each request gets the right answer.
- In a database from before transfers, each school holds what it ordered.
- The statements for restoring a backup keep sessions, codes, invitations and the log's batch and
  transfer ids from coming back. New numbers then begin above the backup's, the log's and the schools'
  highest tags, with a log that's whole, short or lost.
- A request doesn't read the whole inventory, all past transfers or all removed assets.
- Schools are kept apart, and someone who's moved or disabled loses their access.
- A handover shuts out every other manager and nobody else, and a refused start changes nobody's
  access. Generated starts are compared with a plain model, and every route is called as a former
  manager and as the public. The built program is started with wrong values for each setting in
  test/refused_starts.py.
- A start that's cut short, or that races another copy's, leaves one manager.
- No reply tells the public what has been issued, or tells the public or a technician which addresses
  have accounts. How long a reply takes isn't compared.
- A withdrawn invitation lets nobody in, apart from a code that was mailed before the upgrade, and a
  delayed one still works. Generated invitations, withdrawals, outages, restarts and restores are
  compared with a plain model.
- Invitations, resets, sessions, passwords and the limit on orders follow the rules in NOTES.md. Each
  time limit is tried just before and just after it runs out.

To check all of this yourself, run `stet prove --thorough`, and then `stet test --thorough --scripts`.
