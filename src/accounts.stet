// Signing in, and the accounts of surveyors and clerks.
import json { Json }
import server/http { Anyone, NoLimit, Request, Response }
import server/members
import server/verbs { Verbs }
import ./access { Role }
import ./database

pub fn add_routes(edit router: http.Router<Text>) {
  router.with(members.slow, group => { group.write("POST /login", log_in) })
}

data Account is Json { id: Text, name: Text, role: Role, is_disabled: Bool }

fn Account.of(member: members.Member) -> Account {
  role = Role.all.get(member.role) else panic("every member was given one of our roles")
  Account { id: member.id, name: member.name, role, is_disabled: member.disabled }
}

// The library slows down anyone who guesses, and adds the session's token to the reply.
fn log_in(_: Anyone<NoLimit>, request: Request) -> Response {
  members.log_in(request, members.login_in(request, "name"), database.accounts, (_, member) => {
    http.json(200, json.encode(Account.of(member)))
  })
}
