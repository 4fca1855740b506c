// The routes by which people get into their own accounts.
import json { Json }
import server/account { Password }
import server/http { Anyone, NoLimit, Request, Response }
import server/members
import server/password_reset
import server/verbs { Verbs }
import ./database

// The library limits the rate of each public route here, so they take `NoLimit`.
pub fn add_routes(edit router: http.Router<Text>) {
  router.with(members.slow, group => {
    group.write("POST /login", log_in)
    group.write("POST /password", choose_password)
  })
}

data Credentials is Json { email: Text, password: Password }
data LoggedIn is Json { id: Text, email: Text }

// The library adds the session's token to the reply.
fn log_in(_: Anyone<NoLimit>, request: Request, given: Credentials) -> Response {
  login = members.Login(given.email, given.password)
  members.log_in(request, login, database.accounts, (_, member) => {
    http.json(200, json.encode(LoggedIn { id: member.id, email: member.name }))
  })
}

data NewPassword is Json { code: Text, password: Password }

// Takes a mailed code, and ends any sessions that its owner had.
fn choose_password(_: Anyone<NoLimit>, request: Request, new: NewPassword) -> Response {
  password_reset.finish(
    request,
    new.code,
    new.password,
    database.accounts,
    (_, _) => http.empty(204),
  )
}
