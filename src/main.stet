// Issues a school district's asset tags, and looks them up. Any number of copies can share the
// database. NOTES.md has the rules that must always hold, and README.md says what checks each.

import cores
import net
import settings
import system
import server/account
import server/config
import server/db { Db }
import server/http
import server/mail
import server/members_sql
import server/session
import server/session_sql
import ./access { manager_role }
import ./account_mail
import ./accounts
import ./assets
import ./batches
import ./database
import ./lookup
import ./office
import ./schools
import ./technicians
import ./transfers

// Only the routes for getting in, and /healthz, are open to the public.
claim before http.Router.adds(_, route, _) {
  route.entry is :credential | :maybe_staff | :staff
    or route.text is "POST /login" | "POST /forgot" | "POST /password" | "GET /healthz"
}

// Only the office manager can use a route about technicians, or add a school.
claim before http.Router.adds(_, route, _) {
  if route.text.contains(" /technicians") or route.text == "POST /schools" { route.entry is :staff }
}

fn add_routes(edit router: http.Router<Text>, sender: Text) {
  accounts.add_routes(edit router)
  schools.add_routes(edit router)
  technicians.add_routes(edit router)
  batches.add_routes(edit router)
  assets.add_routes(edit router)
  lookup.add_routes(edit router)
  transfers.add_routes(edit router)
  router.background(() => account_mail.send_codes(sender))

  // This only shows that the server answers. It doesn't try the database.
  router.health("/healthz", () => true)
}

fn main() {
  system.private_file_modes()
  host = settings.host("HOST") else "127.0.0.1"
  port = settings.port("PORT") else 8080
  http_config = http.Config { max_body: 65_536, staff_role: manager_role }

  // Check every setting first, since a refused start mustn't migrate or hand the office over.
  http_config.validate(host)
  _ = cores.count()  // The runtime only checks STET_CORES once something asks for it.
  sender = account_mail.sender_from_settings()
  _ = account_mail.relay_from_settings()
  manager_email = office.email_from_settings()

  session.bearer_only()
  account.reserve_hash_memory()

  var opened = db.open_from_settings(db.all_serializable())
  opened.migrate<database.Migrations>()

  // A start that can't have its port mustn't hand the office over. Requests wait until `serve`.
  // Port 0 can't be reserved, so listen for a moment, to find out whether the host will do.
  if port == 0 { _ = net.listen(host, port) } else { config.reserve_port(host, port) }

  with Db = opened, session.Sessions = session_sql.in_db() {
    office.hand_to(manager_email)
    cores.each(config.core_count(port), _ => {
      with mail.Transport = account_mail.relay_from_settings() {
        http.serve(
          host,
          port,
          http_config,
          request => members_sql.identify_caller(request, database.accounts),
          http.json_errors,
          router => add_routes(edit router, sender),
        )
      }
    })
  }
}
