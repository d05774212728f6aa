// Editors' accounts. Every member is an editor, so nobody can sign up by themselves.
import json { Json }
import settings
import server/account
import server/http { Anyone, NoLimit, Request, Response, SignedIn, Staff }
import server/members
import server/verbs { Verbs }
import ./state { database }

// An admin is an editor who may also add and remove other editors. This is the first one's role.
pub const admin_role = 1

// Adds the admin that the settings name, unless that name has been used.
pub fn add_admin_from_env() {
  name = settings.text("ADMIN_NAME") else return
  roles = database.members().list().items.map(member => member.role)

  // A member who has the name keeps their role, and the library warns if it's below the one given.
  role = if database.members().by_name(name) is none { role_above(roles) } else { admin_role }
  members.add_admin_from_env("ADMIN_NAME", "ADMIN_PASSWORD", database, role)
  if database.members().list().items.size == roles.size {
    Log.line("WARNING: ADMIN_NAME added nobody, so ADMIN_PASSWORD wasn't used")
  }
}

// An admin can only remove those whose role is lower, so each new one has to outrank everyone.
fn role_above(roles: [Int]) -> Int {
  claim result >= admin_role and every role in roles { role < result }

  max((roles.max() else 0) + 1, admin_role)
}

pub fn add_routes(edit router: http.Router<Text>) {
  router.write("POST /logout", log_out)
  router.read("GET /editors", list_editors)
  router.write("DELETE /editors/:id", remove_editor)

  // Hashing a password needs a longer time limit.
  router.with(http.Options { ..members.slow, sensitive: true }, group => {
    group.write("POST /login", log_in)
    group.write("POST /password", change_password)
    group.write("POST /editors", add_editor)
  })
}

// server/members limits the rate of logins itself.
fn log_in(_: Anyone<NoLimit>, request: Request) -> Response {
  members.log_in_by_name(request, database)
}

fn log_out(editor: SignedIn<Text>, request: Request) -> Response {
  members.log_out(request, editor, database)
}

data PasswordChange is Json { old_password: account.Password, password: account.Password }

fn change_password(editor: SignedIn<Text>, request: Request, change: PasswordChange) -> Response {
  members.new_password(
    request,
    editor,
    change.old_password,
    change.password,
    database,
    (_, member) => member.to_response(),
  )
}

data Editors is Json { editors: List<members.Member> }

fn list_editors(_: Staff<Text>) -> Editors { Editors { editors: database.members().list().items } }

data NewEditor is Json { name: Text, password: Text }

fn add_editor(admin: Staff<Text>, request: Request, new: NewEditor) -> Response {
  hash = members.hash_password(new.password, database)
  database.write(request, admin, (_, tx) => {
    members.add_account(edit tx, new.name, hash, database).to_member().to_response(201)
  })
}

fn remove_editor(admin: Staff<Text>, request: Request, id: Str) -> Response {
  database.write(request, admin, (_, tx) => {
    members.remove_account(edit tx, id, members.as_staff(admin), database)
    http.empty(204)
  })
}
