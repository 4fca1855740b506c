// Records which piece of equipment each label was stuck on, and lists a school's equipment.
import error
import sql
import server/db { Page, Tx }
import server/http
import server/owned
import server/row_ids { Id }
import server/verbs { Verbs }
import ./access { Holding, Schools, User }
import ./entries { Entry, EntryRow }
import ./equipment { Asset, Detail }
import ./numbering { Tag }
import ./schools { School }

pub fn add_routes(edit router: http.Router<Text>) {
  router.change("PUT /assets/:tag", record_asset)
  router.change("DELETE /assets/:tag", remove_asset)
  router.query("GET /schools/:id/assets", list_assets)
}

// Replaces whatever was recorded before. A tag that fails its check never gets here, so a typing
// slip can't overwrite another asset.
fn record_asset(user: User, edit tx: Tx, tag: Tag, asset: Asset) {
  held = find_holding(edit tx, user, tag)
  check_kept_in_transfer(held, asset.description, asset.serial_number)

  // An upsert isn't allowed on rows whose rule reads another table.
  records = access.own_tag_records(user)
  added = tx.execute_and_count("""
    insert into {records} (number, school_id, description, serial_number, location)
    values ({tag}, {held.school_id}, {asset.description}, {asset.serial_number}, {asset.location})
    on conflict (number) do nothing
    """)
  if added == 0 {
    tx.must_change("""
      update {records} set description = {asset.description},
        serial_number = {asset.serial_number}, location = {asset.location}
      where number = {tag}
      """)
  }
}

// This is refused while the tag is in a pending transfer. Otherwise its record is left blank, so
// that the tag stays with its school.
fn remove_asset(user: User, edit tx: Tx, tag: Tag) {
  check_kept_in_transfer(find_holding(edit tx, user, tag), none, none)
  tx.execute("""
    update {access.own_assets(user)} set description = null, serial_number = null, location = null
    where number = {tag}
    """)
}

fn list_assets(user: User, edit tx: Tx, id: Id<Schools>, paging: owned.Wanted<100>) -> Page<Entry> {
  school = error.found(tx.find<School>(access.own_schools(user), id))
  held: sql.Rows<EntryRow> = """
    select number, school_id, {school.name}::text as school_name, description, serial_number, location
    from {access.own_assets(user)} where school_id = by_index({school.id})
    """
  page = tx.page<EntryRow>(held, "number", paging.page())
  Page { items: page.items.map(row => row.entry()), next: page.next }
}

// A tag that wasn't issued gets 404, and so does another school's.
fn find_holding(edit tx: Tx, user: User, tag: Tag) -> Holding {
  holdings = access.own_holdings(user)
  error.found(tx.one<Holding>("select * from {holdings} holding where number = {tag}"))
}

// Takes what the request would leave under the tag.
fn check_kept_in_transfer(held: Holding, description: Detail?, serial_number: Detail?) {
  is_kept =
    description == held.recorded.description and serial_number == held.recorded.serial_number
  if held.tag.is_in_transfer and not is_kept {
    fail error.conflict(
      "That tag is in a pending transfer, so only its asset's location can change.",
      code: "in_transfer",
    )
  }
}
