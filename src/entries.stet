// How a reply shows an issued tag: with the school that holds it, and its asset. Lookups, their
// suggestions and a school's list all have this form.
import json { Json }
import sql { Row }
import server/row_ids { Id }
import ./access { Schools }
import ./equipment { Asset, AssetColumns }
import ./numbering { Tag }
import ./schools { School }

// `asset` is none until someone records what the label was stuck on, and once that's removed.
pub data Entry { tag: Tag, school: School, asset: Asset? }
pub Entry is Json { writes_null = true }

pub data EntryRow is Row {
  number: Tag,
  school_id: Id<Schools>,
  school_name: Text,
  recorded: AssetColumns,
}

pub fn EntryRow.entry(self) -> Entry {
  claim shows(result, self)

  Entry {
    tag: @number,
    school: School { id: @school_id, name: @school_name },
    asset: @recorded.asset(),
  }
}

pub spec fn shows(entry: Entry, row: EntryRow) -> Bool {
  entry.tag == row.number
    and entry.school.id == row.school_id
    and entry.school.name == row.school_name
    and match entry.asset {
      none => row.recorded.description is none
      some(asset) => row.recorded.description == some(asset.description)
        and asset.serial_number == row.recorded.serial_number
        and asset.location == row.recorded.location
    }
}
