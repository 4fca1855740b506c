// Who is calling, and which rows they may reach. A statement takes each table from one of these
// functions, so a handler can't forget the rule.

import sql
import server/db { Tx }
import server/http { MaybeStaff, SignedIn, Staff }
import server/members { Member }
import server/members_sql
import server/row_ids { Id }
import server/tables
import ./equipment { AssetColumns }
import ./numbering { Tag }

// ## Callers

// Technicians have role 0.
pub const manager_role = 1

pub type Manager = Staff<Text>

// A technician or the office manager.
pub type User = MaybeStaff<Text>

// ## Tables

pub type Schools {}
Schools is tables.Shared { name = "school" }

pub Schools is row_ids.Table {
  Key = Int
  fn column() -> row_ids.Column { Schools.whole().ids_in("id") }
}

pub type Technicians {}
Technicians is tables.Shared { name = "technician" }

pub Technicians is row_ids.Table {
  fn column() -> row_ids.Column { Technicians.whole().ids_in("id") }
}

pub type TagCounter {}
TagCounter is tables.Shared { name = "tag_counter" }

pub type Batches {}
Batches is tables.Shared { name = "batch" }

pub Batches is row_ids.Table {
  Key = Int
  fn column() -> row_ids.Column { Batches.whole().ids_in("id") }
}

pub type Tags {}
Tags is tables.Shared { name = "tag" }

// A tag gets a record with its first asset, and keeps it if that's removed, since it also says
// which school holds the tag. So despite the table's name, a row may have no asset.
pub type TagRecords {}
TagRecords is tables.Shared { name = "asset" }

pub type Transfers {}
Transfers is tables.Shared { name = "transfer" }

pub Transfers is row_ids.Table {
  Key = Int
  fn column() -> row_ids.Column { Transfers.whole().ids_in("id") }
}

// ## What everyone who is signed in may reach

pub fn all_schools(_: SignedIn<Text>) -> sql.Rows<Schools> { Schools.rows().read_only() }
pub fn all_batches(_: SignedIn<Text>) -> sql.Rows<Batches> { Batches.rows().read_only() }
pub fn all_tags(_: SignedIn<Text>) -> sql.Rows<Tags> { Tags.rows().read_only() }

// An issued tag, with the school that holds it now and whatever is recorded under it.
pub data Holding is sql.Row {
  tag: TagState,
  batch_id: Id<Batches>,
  school_id: Id<Schools>,
  recorded: AssetColumns,
}

// The part of a holding that's cheap to read for a thousand tags.
pub data TagState is sql.Row { number: Tag, has_asset: Bool, is_in_transfer: Bool }

// Postgres drops the join from a statement that uses none of its columns, such as a sheet's. So the
// school comes from a subquery, since with a join it might read every record for a thousand tags.
pub fn all_holdings(user: SignedIn<Text>) -> sql.Rows<Holding> {
  records = TagRecords.rows().read_only()
  """
    select tag.number, tag.batch_id,
      coalesce(
        (select asset.school_id from {records} where asset.number = tag.number),
        (select batch.school_id from {all_batches(user)} where batch.id = tag.batch_id)) as school_id,
      asset.description is not null as has_asset,
      asset.pending_transfer_id is not null as is_in_transfer,
      asset.description, asset.serial_number, asset.location
    from {all_tags(user)} left join {records} on asset.number = tag.number
    """
}

pub fn tag_counter(_: User) -> sql.Writable<TagCounter, sql.Everyone> { TagCounter.rows() }

// Includes those for a school that they've since left.
pub fn batches_ordered_by(user: User) -> sql.Rows<Batches> {
  Batches.rows().where("ordered_by = {user.caller.id}").read_only()
}

// ## What a technician may reach at their own school, and the office manager at any

// Each rule starts from the row that's being tested, and follows its keys. They avoid `in` and
// `exists`, which Postgres may answer on a write by first reading all of the school's rows.

pub fn own_schools(user: User) -> sql.Rows<Schools> {
  if user.staff is not none { return Schools.rows().read_only() }
  Schools.rows().where(is_own_school(user, "id")).read_only()
}

pub fn own_batches(user: User) -> sql.Writable<Batches, sql.Everyone> {
  if user.staff is not none { return Batches.rows() }
  Batches.rows().restrict_to(is_own_school_by_index(user, "school_id"))
}

// Includes those that are now held elsewhere.
pub fn ordered_tags(user: User) -> sql.Writable<Tags, sql.Everyone> {
  if user.staff is not none { return Tags.rows() }
  batches = all_batches(user.caller).where(is_own_school(user, "school_id"))
  Tags.rows().restrict_to("(select true from {batches} where batch.id = tag.batch_id) is true")
}

pub fn own_holdings(user: User) -> sql.Rows<Holding> {
  """
    select * from {all_holdings(user.caller)} holding
    where (select count(*) from {own_schools(user)} where school.id = holding.school_id) = 1
    """
}

// Includes those whose assets were removed.
pub fn own_tag_records(user: User) -> sql.Writable<TagRecords, sql.Everyone> {
  if user.staff is not none { return TagRecords.rows() }
  TagRecords.rows().restrict_to(is_own_school_by_index(user, "school_id"))
}

// Just the records that have an asset.
pub fn own_assets(user: User) -> sql.Writable<TagRecords, sql.Everyone> {
  own_tag_records(user).where("description is not null")
}

// Those from the school, and those to it.
pub fn own_transfers(user: User) -> sql.Writable<Transfers, sql.Everyone> {
  if user.staff is not none { return Transfers.rows() }
  Transfers.rows().where_any([
    is_own_school_by_index(user, "from_school_id"),
    is_own_school_by_index(user, "to_school_id"),
  ])
}

pub fn outgoing_transfers(user: User) -> sql.Writable<Transfers, sql.Everyone> {
  if user.staff is not none { return Transfers.rows() }
  Transfers.rows().restrict_to(is_own_school(user, "from_school_id"))
}

// Either school can close a transfer, which ends its hold on these.
pub fn records_in_own_transfers(user: User) -> sql.Writable<TagRecords, sql.Everyone> {
  TagRecords.rows().restrict_to(
    "(select count(*) from {own_transfers(user)} where transfer.id = asset.pending_transfer_id) = 1",
    after_write: "pending_transfer_id is null",
  )
}

// The condition that `column` is the id of the school where the caller works. Each statement reads
// that anew, so a technician who's moved loses their old school at once.
fn is_own_school<T: sql.Named>(user: User, column: sql.Fragment<T>) -> sql.Where<T> {
  "{column} = (select technician.school_id from {own_placement(user)})"
}

// The same condition, through the database's `by_index`. That only returns its argument, but it's
// declared to be costly. So Postgres uses the column's index, which calls it once. Otherwise it may
// fill a small school's page by going through every school's rows in order.
//
// A rule needs this if its rows are listed in pages, and then an index has to begin with `column`.
// If they're only added, or found by their keys, use `is_own_school`. Add any new list to
// test/large_inventory.py, which counts the rows that are read.
fn is_own_school_by_index<T: sql.Named>(user: User, column: sql.Fragment<T>) -> sql.Where<T> {
  "{column} = by_index((select technician.school_id from {own_placement(user)}))"
}

fn own_placement(user: User) -> sql.Rows<Technicians> {
  Technicians.rows().where("id = {user.caller.id}").read_only()
}

// ## What only the office manager may do

pub fn schools_for_manager(_: Manager) -> sql.Writable<Schools, sql.Everyone> { Schools.rows() }

pub fn technicians_for_manager(_: Manager) -> sql.Writable<Technicians, sql.Everyone> {
  Technicians.rows()
}

// ## What the service may reach as it mails a code

pub fn recipient(member: Member) -> sql.Rows<Technicians> {
  Technicians.rows().where("id = {member.id}").read_only()
}

// ## What the service may reach as it starts

// Past and present. SQL can't read an account's role, but every other account came from an
// invitation, in the same transaction as its technician's row.
pub fn manager_ids(edit tx: Tx) -> List<Text> {
  tx.all<Text>("""
    select id from {members_sql.member_names()} except select id from {Technicians.rows()}
    order by id
    """)
}
