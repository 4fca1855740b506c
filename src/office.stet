// The district has one office manager: whoever MANAGER_EMAIL named at the latest start.
import error
import settings
import server/db { Tx }
import server/members
import server/members_sql
import ./access { manager_role }
import ./database { accounts }

// Accounts are never renamed or removed, and keep their roles. So one can be looked up outside the
// transaction that gives it the office.
pub fn hand_over() {
  email = settings.text("MANAGER_EMAIL") else return
  members.add_admin_from_env_with(
    "MANAGER_EMAIL",
    "MANAGER_PASSWORD",
    accounts,
    manager_role,
    (tx, added) => make_only_manager(edit tx, added.id),
  )

  // If the library couldn't add them, as when the database failed, it has only logged a warning.
  member = members_sql.by_name(email) else fail error.other("the office manager couldn't be added")
  if member.role == manager_role { db.transaction(tx => make_only_manager(edit tx, member.id)) }
}

// This is one transaction, so a start that's cut short, or that races another, leaves one manager.
// Former managers keep their role, which is what stops a route from enabling them.
fn make_only_manager(edit tx: Tx, id: Str) {
  members.enable(edit tx, id, members.allowed_by_app(), accounts)
  for other in access.manager_ids(edit tx) {
    if other != id {
      members.disable(edit tx, other, members.allowed_by_app(), accounts)
    }
  }
}
