// Who is calling, and which rows they may reach. A statement takes each table from one of these
// functions, so a handler can't forget the rule.

import sql
import server/http { SignedIn, Staff }
import server/row_ids
import server/tables

// ## Callers

// Technicians have role 0.
pub const manager_role = 1

pub type Manager = Staff<Text>

// ## Tables

pub type Schools {}
Schools is tables.Shared { name = "school" }

pub Schools is row_ids.Table {
  Key = Int
  fn column() -> row_ids.Column { Schools.whole().ids_in("id") }
}

pub type Technicians {}
Technicians is tables.Shared { name = "technician" }

pub Technicians is row_ids.Table {
  fn column() -> row_ids.Column { Technicians.whole().ids_in("id") }
}

// ## What everyone who is signed in may see

pub fn all_schools(_: SignedIn<Text>) -> sql.Rows<Schools> { Schools.rows().read_only() }

// ## What only the office manager may do

pub fn schools_for_manager(_: Manager) -> sql.Writable<Schools, sql.Everyone> { Schools.rows() }

pub fn technicians_for_manager(_: Manager) -> sql.Writable<Technicians, sql.Everyone> {
  Technicians.rows()
}
