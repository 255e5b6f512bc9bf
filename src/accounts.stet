// Curators' accounts and sessions.
import json { Json }
import server/account { Password }
import server/auth
import server/db { Tx }
import server/http { Anyone, NoLimit, Request, Response, SignedIn, Staff }
import server/members
import server/members_sql
import server/verbs { Verbs }

// An account's rank is its role in server/members, which lets staff disable or enable only those
// whose role is lower. A curator's is 0.
pub const min_admin_rank = 1
pub const max_admin_rank = 100

const accounts = members_sql.Accounts {}

pub fn add_routes(edit router: http.Router<Text>) {
  router.write("POST /logout", log_out)
  router.read("GET /curators", list_curators)
  router.change("POST /curators/:id/disable", disable_curator)
  router.change("POST /curators/:id/enable", enable_curator)

  // These hash a password, so they get a longer time limit.
  router.with(members.slow, group => {
    group.write("POST /login", log_in)
    group.write("PUT /password", change_password)
    group.change_after("POST /curators", hash_password, add_curator)
  })
}

// This leaves alone any account that already has the name.
pub fn add_admin(rank: Int) {
  members.add_admin_from_env("ADMIN_NAME", "ADMIN_PASSWORD", accounts, role: rank)
}

pub fn identify_caller(request: http.SignInRequest) -> auth.SignIn<Text> {
  members_sql.identify_caller(request, accounts)
}

// server/members slows a guesser down by itself.
fn log_in(_: Anyone<NoLimit>, request: Request) -> Response {
  members.log_in_by_name(request, accounts)
}

fn log_out(caller: SignedIn<Text>, request: Request) -> Response {
  members.log_out(request, caller, accounts)
}

data PasswordChange is Json { old_password: Password, new_password: Password }

// This ends all of the caller's sessions, and the reply has a new token.
fn change_password(caller: SignedIn<Text>, request: Request, change: PasswordChange) -> Response {
  members.new_password(
    request,
    caller,
    change.old_password,
    change.new_password,
    accounts,
    (_, member) => member.to_response(),
  )
}

data Curator is Json { id: Text, name: Text, is_disabled: Bool, rank: Int }

fn list_curators(_: Staff<Text>) -> List<Curator> {
  members_sql.list().items.map(member => {
    Curator { id: member.id, name: member.name, is_disabled: member.disabled, rank: member.role }
  })
}

data NewCurator is Json { name: Text, password: Text }
data HashedCurator { name: Text, hash: members.PasswordHash }

// Hashing is slow, so it's done before the transaction begins.
fn hash_password(_: Staff<Text>, take _key: http.CallKey, new: NewCurator) -> HashedCurator {
  HashedCurator { name: new.name, hash: members.hash_password(new.password, accounts) }
}

fn add_curator(_: Staff<Text>, edit tx: Tx, new: HashedCurator) -> Response {
  members.add_account(edit tx, new.name, new.hash, accounts).to_member().to_response(201)
}

fn disable_curator(admin: Staff<Text>, edit tx: Tx, id: Str) {
  members.disable(edit tx, id, members.as_staff(admin), accounts)
}

fn enable_curator(admin: Staff<Text>, edit tx: Tx, id: Str) {
  members.enable(edit tx, id, members.as_staff(admin), accounts)
}
