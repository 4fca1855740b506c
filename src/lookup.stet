// Finds the asset that a typed tag is on, or the issued tags that a mistyped one could have been.
import error
import json { Json }
import unicode
import server/db
import server/http { SignedIn }
import server/verbs { Verbs }
import ./access
import ./damm
import ./entries { Entry, EntryRow, shows }
import ./numbering { Digits, Tag }
import ./slips

pub fn add_routes(edit router: http.Router<Text>) { router.read("GET /lookup", look_up) }

data Typed is http.Query { tag: Text }

data Mistyped { suggestions: List<Entry> }

type Outcome = found(Entry) | not_issued | mistyped(Mistyped)
Outcome is Json { tag = :member("outcome") }

fn look_up(user: SignedIn<Text>, typed: Typed) -> Outcome {
  spec text = unicode.trim(typed.tag)

  // Eight digits always get an answer, unless the database fails.
  claim fails == (numbering.read_digits(text) is none or issued_among failed _)

  claim every issued: List<EntryRow> {
    if succeeds and database_holds(issued) {
      numbering.read_digits(text) is some(digits) and is_right(result, digits, issued)
    }
  }

  // If I slip as I type an issued tag, I'm not shown an asset as if it were mine, and the tag that
  // I meant is suggested.
  claim every issued: List<EntryRow> {
    every meant in issued {
      if succeeds
          and database_holds(issued)
          and numbering.read_digits(text) is some(digits)
          and damm.is_one_slip(meant.number.digits, digits) {
        result is :mistyped(mistyped)
          and any entry in mistyped.suggestions { entry.tag == meant.number }
      }
    }
  }

  digits =
    error.check_field("tag", numbering.read_digits(unicode.trim(typed.tag)), "must be eight digits")
  tag = Tag.checked(digits) else {
    suggestions = issued_among(user, slips.nearest_tags(digits)).map(near => near.entry())
    return :mistyped(Mistyped { suggestions })
  }

  // No tag is one slip from a number that passes the check.
  prove every meant: Tag { not damm.is_one_slip(meant.digits, digits) } by {
    if damm.is_one_slip(meant.digits, digits) { damm.every_slip_is_caught(meant.digits, digits) }
  }

  if issued_among(user, [tag]).first() is some(found) { :found(found.entry()) } else { :not_issued }
}

fn issued_among(user: SignedIn<Text>, tags: [Tag]) -> List<EntryRow> {
  db.all<EntryRow>("""
    select holding.number, school.id as school_id, school.name as school_name,
      holding.description, holding.serial_number, holding.location
    from {access.all_holdings(user)} holding
    join {access.all_schools(user)} on school.id = holding.school_id
    where holding.number = any({tags}) order by holding.number
    """)
}

// ## What a right answer is

// A proof can't see what a statement does, so the claims suppose that the query gives just those
// rows of `issued` whose tags it was asked for. That's only tested.
spec fn database_holds(issued: [EntryRow]) -> Bool {
  every issued_among(_, asked) returned rows {
    (every row in rows { issued.has(row) and asked.has(row.number) }) and every row in issued {
      if asked.has(row.number) { rows.has(row) }
    }
  }
}

spec fn is_right(outcome: Outcome, typed: Digits, issued: [EntryRow]) -> Bool {
  match outcome {
    :found(entry) => entry.tag.digits == typed and any row in issued { shows(entry, row) }
    :not_issued => damm.is_valid(typed) and every row in issued { row.number.digits != typed }
    :mistyped(mistyped) => not damm.is_valid(typed)
      and (every entry in mistyped.suggestions {
        damm.is_one_slip(entry.tag.digits, typed) and any row in issued { shows(entry, row) }
      })
      and every row in issued {
        if damm.is_one_slip(row.number.digits, typed) {
          any entry in mistyped.suggestions { shows(entry, row) }
        }
      }
  }
}
