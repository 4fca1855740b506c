// The routes by which people get into their own accounts.
import json { Json }
import server/account { Password }
import server/http { Anyone, NoLimit, Request, Response, SignedIn }
import server/members
import server/password_reset
import server/verbs { Verbs }
import ./database

// The library limits the rate of each public route here, so they take `NoLimit`.
pub fn add_routes(edit router: http.Router<Text>) {
  router.write("POST /forgot", request_code)
  router.write("POST /logout", log_out)
  router.with(members.slow, group => {
    group.write("POST /login", log_in)
    group.write("POST /password", choose_password)
  })
}

data Credentials is Json { email: Text, password: Password }
data LoggedIn is Json { id: Text, email: Text }

// The library adds the session's token to the reply.
fn log_in(_: Anyone<NoLimit>, request: Request, given: Credentials) -> Response {
  login = members.Login(given.email, given.password)
  members.log_in(request, login, database.accounts, (_, member) => {
    http.json(200, json.encode(LoggedIn { id: member.id, email: member.name }))
  })
}

fn log_out(user: SignedIn<Text>, request: Request) -> Response {
  members.log_out(request, user, database.accounts)
}

data Forgotten is Json { email: Text }

// The reply is the same whether or not the address has an account.
fn request_code(_: Anyone<NoLimit>, request: Request, forgotten: Forgotten) -> Response {
  password_reset.request_code(request, forgotten.email, database.accounts)
  http.empty(202)
}

data NewPassword is Json { code: Text, password: Password }

// Takes a mailed code, and ends any sessions that its owner had.
fn choose_password(_: Anyone<NoLimit>, request: Request, new: NewPassword) -> Response {
  password_reset.finish(
    request,
    new.code,
    new.password,
    database.accounts,
    (_, _) => http.empty(204),
  )
}
