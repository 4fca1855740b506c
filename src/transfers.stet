// Moves equipment between schools. One school sends some tags, and still holds them until the other
// accepts.
import error
import json { Json }
import sql { Row }
import server/db { Page, Tx }
import server/http { Created }
import server/owned
import server/row
import server/row_ids { Id }
import server/verbs { Verbs }
import ./access { Holding, Schools, TagState, Transfers, User }
import ./labels
import ./numbering { Tag }
import ./schools { School }

pub fn add_routes(edit router: http.Router<Text>) {
  router.change("POST /transfers", send_transfer)
  router.read("GET /transfers", list_transfers)
  router.change("POST /transfers/:id/accept", accept_transfer)
  router.change("POST /transfers/:id/cancel", cancel_transfer)
  router.query("GET /transfers/:id/sheet", download_sheet)
}

const max_transfer_size = 1_000

// These are texts, since one that isn't a tag is refused later, as one that the sender doesn't
// hold.
type TypedTags = List<Text>
  where 1 <= it.size <= max_transfer_size and Set.of(it).size == it.size,
    "must have 1 to 1,000 tags, with none repeated"

data NewTransfer is Json { from_school_id: Id<Schools>, to_school_id: Id<Schools>, tags: TypedTags }

type Status = pending | accepted | canceled
Status is Row

data Transfer is Row {
  id: Id<Transfers>,
  from_school_id: Id<Schools>,
  to_school_id: Id<Schools>,
  tags: List<Tag>,
  status: Status,
  sent_at: Moment,
  closed_at: Moment?,
}

Transfer is Json { writes_null = true }

fn send_transfer(user: User, edit tx: Tx, new: NewTransfer) -> Created<Transfer> {
  error.check(new.from_school_id != new.to_school_id, "A school can't send to itself.")
  sender = error.found(tx.find<School>(access.own_schools(user), new.from_school_id))
  receiver = error.found(tx.find<School>(access.all_schools(user.caller), new.to_school_id))

  tags = new.tags.sorted().filter_map(typed => Tag.read(typed))
  check_sendable(new.tags, tx.all<TagState>("""
    select number, has_asset, is_in_transfer from {access.own_holdings(user)} holding
    where school_id = {sender.id} and number = any({to_look_up(tags)})
    """))

  transfer = row.required(tx.execute_one<Transfer>("""
    insert into {access.outgoing_transfers(user)} (from_school_id, to_school_id, tags)
    values ({sender.id}, {receiver.id}, {tags}::text[]) returning *
    """))
  tx.execute("""
    update {access.own_tag_records(user)} set pending_transfer_id = {transfer.id}
    where number = any({to_look_up(tags)})
    """)

  // After a restore, the log is the only record of the transfers that the backup lacks.
  tx.log_after_commit(
    "sent transfer {transfer.id}, of {tags.size} tags from school {sender.id} to school {receiver.id}"
  )
  Created(transfer)
}

// The subquery hides how many there are. Told of a thousand, Postgres would read the whole table.
fn to_look_up(tags: [Tag]) -> sql.Fragment<Tag> { "(select {tags}::text[])::text[]" }

// Names the first tag that isn't held, or if they all are, the first that can't go. It's named as a
// field, since an error's own message can't have text from the request.
fn check_sendable(typed: [Text], held: [TagState]) {
  by_number = Map.of(held, tag => ("{tag.number}", tag))
  if typed.first_where(text => not by_number.has(text)) is some(text) {
    fail error.with_field(error.not_found("isn't held by the sending school"), text)
  }

  for text in typed {
    if not by_number[text].has_asset {
      fail error.with_field(error.conflict("has no asset", code: "no_asset"), text)
    }

    if by_number[text].is_in_transfer {
      fail error.with_field(error.conflict("is in a pending transfer", code: "in_transfer"), text)
    }
  }
}

fn list_transfers(user: User, paging: owned.Wanted<100>) -> Page<Transfer> {
  db.page<Transfer>(access.own_transfers(user), "id desc", paging.page())
}

// An asset's location was a room at the old school.
fn accept_transfer(user: User, edit tx: Tx, id: Id<Transfers>) -> Transfer {
  (transfer, receiver) = find_as_receiver(edit tx, user, id)
  accepted = close(edit tx, user, transfer, :accepted)
  tx.execute("""
    update {access.records_in_own_transfers(user)}
    set school_id = {receiver.id}, location = null, pending_transfer_id = null
    where number = any({to_look_up(transfer.tags)})
    """)
  accepted
}

fn cancel_transfer(user: User, edit tx: Tx, id: Id<Transfers>) -> Transfer {
  transfer = error.found(tx.find<Transfer>(access.own_transfers(user), id))
  canceled = close(edit tx, user, transfer, :canceled)
  tx.execute("""
    update {access.records_in_own_transfers(user)} set pending_transfer_id = null
    where number = any({to_look_up(transfer.tags)})
    """)
  canceled
}

// Labels bear a school's name, so the receiver needs new ones.
fn download_sheet(user: User, edit tx: Tx, id: Id<Transfers>) -> http.Response {
  (transfer, receiver) = find_as_receiver(edit tx, user, id)
  if transfer.status is not :accepted {
    fail error.conflict("That transfer is {transfer.status}.", code: "not_accepted")
  }

  sent: sql.Where<Holding> = "number = any({to_look_up(transfer.tags)})"
  labels.sheet(edit tx, user, "transfer-{id}.csv", receiver, sent)
}

// A third school gets 404, and the sender 403.
fn find_as_receiver(edit tx: Tx, user: User, id: Id<Transfers>) -> (Transfer, School) {
  transfer = error.found(tx.find<Transfer>(access.own_transfers(user), id))
  receiver = tx.find<School>(access.own_schools(user), transfer.to_school_id)
    else fail error.forbidden("Only the receiving school can do that.")
  (transfer, receiver)
}

fn close(edit tx: Tx, user: User, transfer: Transfer, status: Status) -> Transfer {
  if transfer.status is not :pending {
    fail error.conflict("That transfer is already {transfer.status}.", code: "not_pending")
  }

  tx.log_after_commit("{status} transfer {transfer.id}")
  row.required(tx.execute_one<Transfer>("""
    update {access.own_transfers(user)} set status = {status}, closed_at = now()
    where id = {transfer.id} returning *
    """))
}
