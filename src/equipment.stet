// What's recorded about a piece of equipment, and how the database says that a tag has none.
import json { Json }
import sql { Row }

pub type Detail = Text
  where not it.is_blank() and it.char_count() <= 200, "must have 1 to 200 characters"

pub data Asset { description: Detail, serial_number: Detail?, location: Detail? }
pub Asset is Json { writes_null = true }

// All three are null until an asset is recorded under the tag, and again once it's removed.
pub data AssetColumns is Row { description: Detail?, serial_number: Detail?, location: Detail? }

pub fn AssetColumns.asset(self) -> Asset? {
  Asset { description: try @description, serial_number: @serial_number, location: @location }
}
