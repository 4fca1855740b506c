// The office manager keeps the list of the district's schools.
import error
import json { Json }
import sql { Row }
import unicode
import server/db { Page, Tx }
import server/http { Created, SignedIn }
import server/owned
import server/row
import server/row_ids { Id }
import server/verbs { Verbs }
import ./access { Manager, Schools }

pub fn add_routes(edit router: http.Router<Text>) {
  router.read("GET /schools", list_schools)
  router.change("POST /schools", add_school)
}

pub data School is Json, Row { id: Id<Schools>, name: Text }

// The name goes into the label sheet unescaped, since a printer would print the escape. So it has
// to be one line, and mustn't start as a spreadsheet's formula does.
fn is_safe_on_label(name: Str) -> Bool {
  name == unicode.trim(name)
    and not name.chars.any(c => c.is_unsafe_to_print() or c is '\t' | '\n')
    and not ["=", "+", "-", "@"].any(sign => name.starts_with(sign))
}

// Names that read the same have the same key, however they were typed or pasted.
fn name_key(name: Str) -> Text {
  var visible = ""
  for c in name.chars {
    if not unicode.is_default_ignorable(c) { visible.push_char(c) }
  }

  unicode.name_key(unicode.words(unicode.nfkc(visible)).join(" "))
}

type Name = Text
  where it.char_count() <= 100 and name_key(it) != "" and is_safe_on_label(it),
    "must be one line of 1 to 100 characters, with no space at either end and no =, +, - or @ first"

data NewSchool is Json { name: Name }

fn add_school(manager: Manager, edit tx: Tx, new: NewSchool) -> Created<School> {
  (schools, key) = (access.schools_for_manager(manager), name_key(new.name))
  if tx.all<Text>("select name from {schools}").any(name => name_key(name) == key) {
    fail error.conflict("A school already has that name.", code: "name_taken")
  }

  Created(
    row.required(
      tx.execute_one<School>("insert into {schools} (name) values ({new.name}) returning *")
    )
  )
}

fn list_schools(user: SignedIn<Text>, paging: owned.Wanted<100>) -> Page<School> {
  db.page<School>(access.all_schools(user), "id", paging.page())
}
