// Records which piece of equipment each label was stuck on.
import error
import json { Json }
import sql { Row }
import server/db { Tx }
import server/http
import server/row_ids { Id }
import server/verbs { Verbs }
import ./access { Schools, User }
import ./numbering { Tag }

pub fn add_routes(edit router: http.Router<Text>) {
  router.change("PUT /assets/:tag", record_asset)
  router.change("DELETE /assets/:tag", remove_asset)
}

pub type Detail = Text
  where not it.is_blank() and it.char_count() <= 200, "must have 1 to 200 characters"

pub data Asset { description: Detail, serial_number: Detail?, location: Detail? }
pub Asset is Json { writes_null = true }

// Replaces whatever was recorded before. A tag that fails its check never gets here, so a typing
// slip can't overwrite another asset.
fn record_asset(user: User, edit tx: Tx, tag: Tag, asset: Asset) {
  held = find_held(edit tx, user, tag)
  check_kept_in_transfer(held, asset.description, asset.serial_number)

  // An upsert isn't allowed on rows whose rule reads another table.
  assets = access.own_assets(user)
  added = tx.execute_and_count("""
    insert into {assets} (number, school_id, description, serial_number, location)
    values ({tag}, {held.school_id}, {asset.description}, {asset.serial_number}, {asset.location})
    on conflict (number) do nothing
    """)
  if added == 0 {
    tx.must_change("""
      update {assets} set description = {asset.description},
        serial_number = {asset.serial_number}, location = {asset.location}
      where number = {tag}
      """)
  }
}

// The row stays, since it also says which school holds the tag, and which transfer that's in.
fn remove_asset(user: User, edit tx: Tx, tag: Tag) {
  check_kept_in_transfer(find_held(edit tx, user, tag), none, none)
  tx.execute("""
    update {access.own_assets(user)} set description = null, serial_number = null, location = null
    where number = {tag} and description is not null
    """)
}

data Held is Row {
  school_id: Id<Schools>,
  is_pending: Bool,
  description: Detail?,
  serial_number: Detail?,
}

// A tag that wasn't issued gets 404, and so does another school's.
fn find_held(edit tx: Tx, user: User, tag: Tag) -> Held {
  error.found(tx.one<Held>("""
    select holding.school_id, asset.pending_transfer_id is not null as is_pending,
      asset.description, asset.serial_number
    from {access.own_holdings(user)} holding
    left join {access.own_assets(user)} on asset.number = holding.number
    where holding.number = {tag}
    """))
}

// Takes what the request would leave under the tag.
fn check_kept_in_transfer(held: Held, description: Detail?, serial_number: Detail?) {
  if held.is_pending and (description != held.description or serial_number != held.serial_number) {
    fail error.conflict(
      "That tag is in a pending transfer, so only its asset's location can change.",
      code: "in_transfer",
    )
  }
}
