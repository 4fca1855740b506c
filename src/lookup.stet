// Finds the asset that a typed tag is on, or the issued tags that a mistyped one could have been.
import error
import json { Json }
import sql { Row }
import server/db
import server/http { SignedIn }
import server/row_ids { Id }
import server/verbs { Verbs }
import ./access { Schools }
import ./assets { Asset, Detail }
import ./numbering { Tag }
import ./schools { School }
import ./slips

pub fn add_routes(edit router: http.Router<Text>) { router.read("GET /lookup", look_up) }

data Typed is http.Query { tag: Text }

// `asset` is none until someone records what the label was stuck on.
data Entry { tag: Tag, school: School, asset: Asset? }
Entry is Json { writes_null = true }

data Mistyped { suggestions: List<Entry> }

type Outcome = found(Entry) | not_issued | mistyped(Mistyped)
Outcome is Json { tag = :member("outcome") }

fn look_up(user: SignedIn<Text>, typed: Typed) -> Outcome {
  digits = error.check_field("tag", numbering.read_digits(typed.tag.trim()), "must be eight digits")
  tag = Tag.checked(digits)
    else return :mistyped(Mistyped { suggestions: issued_among(user, slips.nearest_tags(digits)) })

  if issued_among(user, [tag]).first() is some(entry) { :found(entry) } else { :not_issued }
}

data EntryRow is Row {
  number: Tag,
  school_id: Id<Schools>,
  school_name: Text,
  description: Detail?,
  serial_number: Detail?,
  location: Detail?,
}

fn issued_among(user: SignedIn<Text>, tags: [Tag]) -> List<Entry> {
  rows = db.all<EntryRow>("""
    select tag.number, school.id as school_id, school.name as school_name,
      asset.description, asset.serial_number, asset.location
    from {access.all_tags(user)}
    join {access.all_batches(user)} on batch.id = tag.batch_id
    join {access.all_schools(user)} on school.id = batch.school_id
    left join {access.all_assets(user)} on asset.number = tag.number
    where tag.number = any({tags}) order by tag.number
    """)
  rows.map(found => Entry {
    tag: found.number,
    school: School { id: found.school_id, name: found.school_name },
    asset: found.description.map(description => {
      Asset { description, serial_number: found.serial_number, location: found.location }
    }),
  })
}
