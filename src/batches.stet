// Issues tags to a school, a batch at a time, and hands each batch over as a label sheet.
import error
import json { Json }
import sql { Row }
import server/db { Page, Tx }
import server/http { Created }
import server/owned
import server/row
import server/row_ids { Id }
import server/verbs { Verbs }
import ./access { Batches, Schools, User }
import ./labels
import ./numbering { Tag }
import ./schools { School }

pub fn add_routes(edit router: http.Router<Text>) {
  router.change("POST /batches", issue_batch)
  router.read("GET /batches", list_batches)
  router.query("GET /batches/:id/sheet", download_sheet)
}

const max_batch_size = 1_000

// Numbers never come back, so one person's runaway script mustn't be able to use them all up.
const max_daily_tags = 20_000

type BatchSize = Int where 1 <= it <= max_batch_size

data Order is Json { school_id: Id<Schools>, count: BatchSize }

data Batch is Json, Row {
  id: Id<Batches>,
  school_id: Id<Schools>,
  count: Int,
  first_tag: Tag,
  last_tag: Tag,
  issued_at: Moment,
}

data IssuedTag is Row { number: Tag, batch_id: Id<Batches> }

fn issue_batch(user: User, edit tx: Tx, order: Order) -> Created<Batch> {
  school = error.found(tx.find<School>(access.own_schools(user), order.school_id))
  tags = take_next_tags(edit tx, user, order.count)
  check_quota(edit tx, user, order.count)

  batch = row.required(tx.execute_one<Batch>("""
    insert into {access.own_batches(user)} (school_id, ordered_by, count, first_tag, last_tag)
    values ({school.id}, {user.caller.id}, {order.count}, {tags[0]}, {tags[tags.size - 1]})
    returning *
    """))
  _ = tx.insert_all(
    access.ordered_tags(user),
    tags.map(number => IssuedTag { number, batch_id: batch.id }),
  )

  // A restore goes by this line, and by the schools' sheets, to begin above the batches that its
  // backup lacks. README.md has the steps.
  tx.log_after_commit("issued batch {batch.id}, with tags {batch.first_tag} to {batch.last_tag}")
  Created(batch)
}

// The counter's one row stays locked until the commit, so batches take turns. Unlike a sequence, it
// goes back if the transaction fails, so no number is skipped.
fn take_next_tags(edit tx: Tx, user: User, count: BatchSize) -> List<Tag> {
  next = row.required(tx.execute_one<Int>("""
    update {access.tag_counter(user)} set next_serial = next_serial + {count}
    returning next_serial - {count}
    """))
  numbering.next_tags(next, count)
    else fail error.conflict("There aren't that many tag numbers left.", code: "out_of_numbers")
}

fn check_quota(edit tx: Tx, user: User, count: BatchSize) {
  ordered = row.required(tx.one<Int>("""
    select coalesce(sum(count), 0) from {access.batches_ordered_by(user)}
    where issued_at > now() - {24h}
    """))
  if ordered > max_daily_tags - count {
    fail error.new(
      429,
      "One person can order {max_daily_tags} tags in 24 hours.",
      code: "over_quota",
    )
  }
}

fn list_batches(user: User, paging: owned.Wanted<100>) -> Page<Batch> {
  db.page<Batch>(access.own_batches(user), "id desc", paging.page())
}

// A batch's sheet can be fetched again, as after a paper jam. That issues nothing.
fn download_sheet(user: User, edit tx: Tx, id: Id<Batches>) -> http.Response {
  batch = error.found(tx.find<Batch>(access.own_batches(user), id))
  school = row.required(tx.find<School>(access.own_schools(user), batch.school_id))
  labels.sheet(edit tx, user, "batch-{id}.csv", school, "batch_id = {id}")
}
