// The tables, and the accounts that the server library keeps in them.
import server/db
import server/idempotency_sql
import server/jobs_sql
import server/members
import server/members_sql
import server/session_sql

// Nobody signs up, so each name is an address that the operator or the office manager gave.
pub const accounts = members_sql.Accounts { options: members.Options { names: :confirmed_emails } }

pub type Migrations {}

// At startup the server runs any of these that it hasn't run before. To change a table, add a step
// at the end, and never edit one that has run.
pub Migrations is db.Schema {
  steps = [
    db.app_id("ae57c1bfc1360fbe"),
    idempotency_sql.create_table,
    members_sql.create_table,
    session_sql.create_table,
    db.step(
      "create_school",
      "create table school (id bigserial primary key, name text not null unique)",
    ),
    jobs_sql.create_calls_table,
    members_sql.create_reset_table,
    db.step(
      "create_technician",
      """
        create table technician (
          id text primary key references st_member,
          school_id bigint not null references school)
        """,
    ),
  ]
}
