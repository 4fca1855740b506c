// The office manager invites technicians, each to one school.
import error
import json { Json }
import sql { Row }
import server/db { Tx }
import server/http { Created }
import server/members
import server/password_reset
import server/row
import server/row_ids { Id }
import server/verbs { Verbs }
import ./access { Manager, Schools, Technicians }
import ./database { accounts }
import ./schools { School }

pub fn add_routes(edit router: http.Router<Text>) {
  router.change("POST /technicians", invite_technician)
}

data Invitation is Json { email: Text, school_id: Id<Schools> }
data Placement is Json, Row { id: Id<Technicians>, school_id: Id<Schools> }

// The mail is saved as a job in this transaction. Inviting someone again before they've accepted
// replaces their code and their school.
fn invite_technician(manager: Manager, edit tx: Tx, invitation: Invitation) -> Created<Placement> {
  school = error.found(tx.find<School>(access.schools_for_manager(manager), invitation.school_id))
  member = password_reset.invite(edit tx, invitation.email, members.as_staff(manager), accounts)
  Created(row.required(tx.execute_one<Placement>("""
    insert into {access.technicians_for_manager(manager)} (id, school_id)
    values ({member.id}, {school.id})
    on conflict (id) do update set school_id = excluded.school_id returning *
    """)))
}
