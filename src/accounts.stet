// Curators' accounts and sessions.
import server/auth
import server/http { Anyone, NoLimit, Request, Response }
import server/members
import server/members_sql
import server/verbs { Verbs }

// A curator has role 0.
pub const admin_role = 1

const accounts = members_sql.Accounts {}

pub fn add_routes(edit router: http.Router<Text>) {
  // These hash a password, so they get a longer time limit.
  router.with(members.slow, group => { group.write("POST /login", log_in) })
}

pub fn add_first_admin() {
  members.add_admin_from_env("ADMIN_NAME", "ADMIN_PASSWORD", accounts, role: admin_role)
}

pub fn identify_caller(request: http.SignInRequest) -> auth.SignIn<Text> {
  members_sql.identify_caller(request, accounts)
}

// server/members slows a guesser down by itself.
fn log_in(_: Anyone<NoLimit>, request: Request) -> Response {
  members.log_in_by_name(request, accounts)
}
