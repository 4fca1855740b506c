// The office manager invites technicians, each to one school, and decides how long they stay.
import error
import json { Json }
import smtp
import sql { Row }
import server/db { Page, Tx }
import server/http { Created }
import server/members
import server/members_sql
import server/owned
import server/password_reset
import server/row
import server/row_ids { Id }
import server/verbs { Verbs }
import ./access { Manager, Schools, Technicians }
import ./database { accounts }
import ./schools { School }

pub fn add_routes(edit router: http.Router<Text>) {
  router.change("POST /technicians", invite_technician)
  router.read("GET /technicians", list_technicians)
  router.change("PUT /technicians/:id/school", move)
  router.change("POST /technicians/:id/disable", disable)
  router.change("POST /technicians/:id/enable", enable)
}

data Invitation is Json { email: Text, school_id: Id<Schools> }
data Placement is Json, Row { id: Id<Technicians>, school_id: Id<Schools> }

// The mail is saved as a job in this transaction. Inviting someone again before they've accepted
// replaces their code and their school.
fn invite_technician(manager: Manager, edit tx: Tx, invitation: Invitation) -> Created<Placement> {
  school = error.found(tx.find<School>(access.schools_for_manager(manager), invitation.school_id))

  // Accounts allow some addresses that the mailer would drop, with only a warning in the log.
  if smtp.Address.parse_international(invitation.email) is none {
    fail error.bad_request("No mail can be sent to that address.", code: "bad_name")
  }

  member = password_reset.invite(edit tx, invitation.email, members.as_staff(manager), accounts)
  Created(row.required(tx.execute_one<Placement>("""
    insert into {access.technicians_for_manager(manager)} (id, school_id)
    values ({member.id}, {school.id})
    on conflict (id) do update set school_id = excluded.school_id, has_invitation = true
    returning *
    """)))
}

type Status = invited | active | disabled
data Technician is Json { id: Id<Technicians>, email: Text, school_id: Id<Schools>, status: Status }

fn list_technicians(manager: Manager, paging: owned.Wanted<100>) -> Page<Technician> {
  page = db.page<Placement>(access.technicians_for_manager(manager), "id", paging.page())
  Page { items: page.items.map(placement => with_account(placement)), next: page.next }
}

// Only the library can read the accounts, so they can't be joined in SQL.
fn with_account(placement: Placement) -> Technician {
  member = members_sql.get(placement.id.value) else panic("a foreign key keeps the account")
  Technician {
    id: placement.id,
    email: member.name,
    school_id: placement.school_id,
    status: if member.disabled { :disabled } else if member.invited { :invited } else { :active },
  }
}

data Move is Json { school_id: Id<Schools> }

fn move(manager: Manager, edit tx: Tx, id: Id<Technicians>, to: Move) {
  school = error.found(tx.find<School>(access.schools_for_manager(manager), to.school_id))
  tx.must_change(
    "update {access.technicians_for_manager(manager)} set school_id = {school.id} where id = {id}"
  )
}

// Ends their sessions, any code that they've been mailed, and any invitation that's still waiting.
fn disable(manager: Manager, edit tx: Tx, id: Str) {
  members.disable(edit tx, id, members.as_staff(manager), accounts)
  tx.execute(
    "update {access.technicians_for_manager(manager)} set has_invitation = false where id = {id}"
  )
}

fn enable(manager: Manager, edit tx: Tx, id: Str) {
  members.enable(edit tx, id, members.as_staff(manager), accounts)
}
