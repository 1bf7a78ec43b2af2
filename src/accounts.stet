// Signing in, and the accounts of surveyors and clerks.
import error
import json { Json }
import sql { Row }
import server/account { Password }
import server/db { Page, Tx }
import server/http { Anyone, CallKey, NoLimit, Request, Response, SignedIn }
import server/members
import server/members_sql
import server/owned
import server/verbs { Verbs }
import ./access { Clerk, Registrar, Role }
import ./database
import ./holds

pub fn add_routes(edit router: http.Router<Text>) {
  router.with(members.slow, group => {
    group.write("POST /login", log_in)
    group.write("POST /password", change_password)
    group.change_after("POST /surveyors", prepare_surveyor, add_surveyor)
    group.change_after("POST /clerks", prepare_clerk, add_clerk)
    group.change_after("PUT /accounts/:id/password", prepare_reset, reset_password)
  })

  router.write("POST /logout", log_out)
  router.read("GET /surveyors", list_surveyors)
  router.read("GET /accounts", list_accounts)
  router.change("DELETE /accounts/:id/sessions", end_sign_ins)
  router.change("PUT /accounts/:id/suspension", suspend)
  router.change("DELETE /accounts/:id/suspension", reinstate)
}

data Account is Json { id: Text, name: Text, role: Role, is_suspended: Bool }

fn Account.of(member: members.Member) -> Account {
  role = Role.all.get(member.role) else panic("every member was given one of our roles")
  Account { id: member.id, name: member.name, role, is_suspended: member.disabled }
}

fn account_reply(status: u16, member: members.Member) -> Response {
  http.json(status, json.encode(Account.of(member)))
}

// The library slows down anyone who guesses, and adds the session's token to the reply.
fn log_in(_: Anyone<NoLimit>, request: Request) -> Response {
  members.log_in(request, members.login_in(request, "name"), database.accounts, (_, member) => {
    account_reply(200, member)
  })
}

fn log_out(caller: SignedIn<Text>, request: Request) -> Response {
  members.log_out(request, caller, database.accounts)
}

data PasswordChange is Json { old_password: Password, new_password: Password }

// All of the caller's sign-ins end, and the reply has a new token.
fn change_password(caller: SignedIn<Text>, request: Request, change: PasswordChange) -> Response {
  PasswordChange { old_password, new_password } = change
  members.new_password(
    request,
    caller,
    old_password,
    new_password,
    database.accounts,
    (_, member) => { account_reply(200, member) },
  )
}

type License = Text
  where not it.is_blank() and it.char_count() <= 100, "must have 1 to 100 characters"

data NewSurveyor is Json { name: Text, password: Text, license: License }
data NewClerk is Json { name: Text, password: Text }

// Hashing a password is slow, so it's done before the transaction begins.
data Credentials { name: Text, hash: members.PasswordHash }

fn Credentials.new(name: Str, password: Str) -> Credentials {
  Credentials { name, hash: members.hash_password(password, database.accounts) }
}

fn prepare_surveyor(_: Clerk, take _key: CallKey, new: NewSurveyor) -> (Credentials, License) {
  (Credentials(new.name, new.password), new.license)
}

fn add_surveyor(clerk: Clerk, edit tx: Tx, prepared: (Credentials, License)) -> Response {
  (credentials, license) = prepared
  member = members.add_account(edit tx, credentials.name, credentials.hash, database.accounts)
  added = tx.execute_and_count("""
    insert into {access.surveyors(clerk)} (id, license) values ({member.id}, {license})
    on conflict (license_key) where not is_duplicate do nothing
    """)
  if added == 0 { fail error.conflict("Another surveyor has that license.") }
  account_reply(201, member.to_member())
}

fn prepare_clerk(_: Registrar, take _key: CallKey, new: NewClerk) -> Credentials {
  Credentials(new.name, new.password)
}

fn add_clerk(registrar: Registrar, edit tx: Tx, credentials: Credentials) -> Response {
  member = members.add_account(edit tx, credentials.name, credentials.hash, database.accounts)
  role = Int(Role.clerk)
  members.set_role(edit tx, member.id, role, members.as_staff(registrar.clerk), database.accounts)
  account_reply(201, members.Member { ..member.to_member(), role })
}

data Surveyor is Json, Row { id: Text, name: Text, license: Text }

fn list_surveyors(clerk: Clerk, paging: owned.Wanted<100>) -> Page<Surveyor> {
  rows: sql.Rows<Surveyor> = """
    select id, member.name, license
    from {access.surveyors(clerk)} join {members_sql.member_names()} member using (id)
    """
  db.page<Surveyor>(rows, "name, id", paging.page())
}

data AccountPaging is http.Query { after: Text = "" }

fn list_accounts(_: Clerk, paging: AccountPaging) -> Page<Account> {
  found = members_sql.list(paging.after, limit: 100)
  Page { items: found.items.map(member => Account.of(member)), next: found.next }
}

// `as_staff` only covers lower roles. So from here on, a clerk can act on a surveyor, and a
// registrar on a clerk too.
fn end_sign_ins(clerk: Clerk, edit tx: Tx, id: Str) {
  members.end_sessions(edit tx, id, members.as_staff(clerk), database.accounts)
  holds.on_cut_off(clerk, edit tx, id)
}

// This is for a license that has lapsed, or a stolen tablet that has the password saved on it.
fn suspend(clerk: Clerk, edit tx: Tx, id: Str) {
  members.disable(edit tx, id, members.as_staff(clerk), database.accounts)
  holds.on_cut_off(clerk, edit tx, id)
}

fn reinstate(clerk: Clerk, edit tx: Tx, id: Str) {
  members.enable(edit tx, id, members.as_staff(clerk), database.accounts)
}

data PasswordReset is Json { new_password: Text }

fn prepare_reset(
  _: Registrar,
  take _key: CallKey,
  id: Str,
  reset: PasswordReset,
) -> (Text, members.PasswordHash) {
  (id, members.hash_password(reset.new_password, database.accounts))
}

// All of the account's sign-ins end, and any suspension stays.
fn reset_password(registrar: Registrar, edit tx: Tx, prepared: (Text, members.PasswordHash)) {
  (id, hash) = prepared
  members.set_password(edit tx, id, hash, members.as_staff(registrar.clerk), database.accounts)
  holds.on_cut_off(registrar.clerk, edit tx, id)
}
