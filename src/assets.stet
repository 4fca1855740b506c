// Records which piece of equipment each label was stuck on.
import error
import json { Json }
import server/db { Tx }
import server/http
import server/verbs { Verbs }
import ./access { User }
import ./numbering { Tag }

pub fn add_routes(edit router: http.Router<Text>) {
  router.change("PUT /assets/:tag", record_asset)
}

pub type Detail = Text
  where not it.is_blank() and it.char_count() <= 200, "must have 1 to 200 characters"

pub data Asset { description: Detail, serial_number: Detail?, location: Detail? }
pub Asset is Json { writes_null = true }

// Replaces whatever was recorded before. A tag that fails its check never gets here, so a typing
// slip can't overwrite another asset.
fn record_asset(user: User, edit tx: Tx, tag: Tag, asset: Asset) {
  _ = error.found(tx.one<Tag>("select number from {access.own_tags(user)} where number = {tag}"))

  // An upsert isn't allowed on rows whose rule reads another table.
  assets = access.own_assets(user)
  tx.execute("delete from {assets} where number = {tag}")
  tx.execute("""
    insert into {assets} (number, description, serial_number, location)
    values ({tag}, {asset.description}, {asset.serial_number}, {asset.location})
    """)
}
