// The district has one office manager: whoever MANAGER_EMAIL named at the latest successful start.
import error
import settings
import smtp
import system
import server/account
import server/db { Tx }
import server/members { Member }
import server/members_sql
import ./access { manager_role }
import ./database { accounts }

pub fn email_from_settings() -> system.Setting? {
  email = try settings.text("MANAGER_EMAIL")
  if not account.is_email(email) {
    fail settings.invalid("MANAGER_EMAIL", "it isn't an email address")
  }

  email
}

// Accounts are never renamed or removed, and keep their roles. So one can be looked up outside the
// transaction that gives it the office.
pub fn hand_to(named: system.Setting?) {
  email = named else {
    // With no address this adds nobody, but tells the operator of an empty database what to set.
    return members.add_admin_from_env("MANAGER_EMAIL", "MANAGER_PASSWORD", accounts, manager_role)
  }

  member = members_sql.by_name(email) else add_manager(email)
  if member.role != manager_role {
    fail settings.invalid("MANAGER_EMAIL", "it's a technician's address")
  }

  // The library logs each account that's enabled or disabled, even if it already was.
  if not is_only_manager(member.id) { db.transaction(tx => make_only_manager(edit tx, member.id)) }
}

fn is_only_manager(id: Str) -> Bool {
  managers = members_sql.list().items.filter(member => member.role == manager_role)
  managers.filter(manager => not manager.disabled) is [only] and only.id == id
}

// Returns the account that then has the address, which another copy may have added first.
// The library only logs a warning if it can't add one, so this checks before and after.
fn add_manager(email: Str) -> Member {
  if smtp.Address.parse_international(email) is none {
    fail settings.invalid("MANAGER_EMAIL", "no mail can be sent to that address")
  }

  _ = account.hash_env_password("MANAGER_PASSWORD", account.PasswordRules {})
  members.add_admin_from_env_with(
    "MANAGER_EMAIL",
    "MANAGER_PASSWORD",
    accounts,
    manager_role,
    (tx, added) => make_only_manager(edit tx, added.id),
  )
  members_sql.by_name(email) else fail error.other("the office manager couldn't be added")
}

// This is one transaction, so a start that's cut short, or that races another, leaves one manager.
// Former managers keep their role, which is what stops a route from enabling them.
fn make_only_manager(edit tx: Tx, id: Str) {
  members.enable(edit tx, id, members.allowed_by_app(), accounts)
  for other in access.manager_ids(edit tx) {
    if other != id {
      members.disable(edit tx, other, members.allowed_by_app(), accounts)
    }
  }
}
