// The office manager keeps the list of the district's schools.
import error
import json { Json }
import sql { Row }
import unicode
import server/db { Page, Tx }
import server/http { Created, SignedIn }
import server/owned
import server/row_ids { Id }
import server/verbs { Verbs }
import ./access { Manager, Schools }

pub fn add_routes(edit router: http.Router<Text>) {
  router.read("GET /schools", list_schools)
  router.change("POST /schools", add_school)
}

pub data School is Json, Row { id: Id<Schools>, name: Text }

// The name goes into the label sheet unescaped, since a printer would print the escape. So it has
// to be one line, and mustn't start as a spreadsheet's formula does.
fn is_safe_on_label(name: Str) -> Bool {
  name == unicode.trim(name)
    and not name.chars.any(c => c.is_unsafe_to_print() or c is '\t' | '\n')
    and not ["=", "+", "-", "@"].any(sign => name.starts_with(sign))
}

type Name = Text
  where 1 <= it.char_count() <= 100 and is_safe_on_label(it),
    "must be one line of 1 to 100 characters, with no space at either end and no =, +, - or @ first"

data NewSchool is Json { name: Name }

fn add_school(manager: Manager, edit tx: Tx, new: NewSchool) -> Created<School> {
  added = tx.execute_one<School>("""
    insert into {access.schools_for_manager(manager)} (name) values ({new.name})
    on conflict (name) do nothing returning *
    """)
  Created(added else fail error.conflict("A school already has that name.", code: "name_taken"))
}

fn list_schools(user: SignedIn<Text>, paging: owned.Wanted<100>) -> Page<School> {
  db.page<School>(access.all_schools(user), "id", paging.page())
}
