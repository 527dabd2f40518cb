// The lab's people. Nobody joins by themselves: a manager adds them.
import json { Json }
import server/account
import server/http { Anyone, Created, NoLimit, Reply, Request, Response, SignedIn, Staff }
import server/members
import server/verbs { Verbs }
import ./state { database, manager_rank, Role }

pub fn add_routes(edit router: http.Router<Text>) {
  router.write("POST /logout", log_out)
  router.read("GET /people", list_people)
  router.write("DELETE /people/:id", disable_person)

  // These hash a password, so they get a longer time limit.
  router.with(members.slow, group => {
    group.write("POST /login", log_in)
    group.write("POST /people", add_person)
    group.write("POST /password", change_password)
  })
}

// A manager can only disable people of a lower rank, so each new one is ranked above everyone else.
// A name that's already in use keeps its rank.
pub fn add_manager_from_env() {
  rank = database.members().list().items.map(member => member.role + 1).max() else manager_rank
  members.add_admin_from_env("MANAGER_NAME", "MANAGER_PASSWORD", database, rank)
}

// server/members limits this itself.
fn log_in(_: Anyone<NoLimit>, request: Request) -> Response {
  members.log_in_by_name(request, database)
}

fn log_out(caller: SignedIn<Text>, request: Request) -> Response {
  members.log_out(request, caller, database)
}

data NewPassword is Json { old_password: account.Password, password: account.Password }

// The manager chose the first password, and could act as this person until they change it.
fn change_password(caller: SignedIn<Text>, request: Request, new: NewPassword) -> Response {
  members.new_password(request, caller, new.old_password, new.password, database, (_, member) => {
    http.json(200, json.object().put("id", member.id).finish())
  })
}

data NewPerson is Json { name: Text, password: Text, role: Role }

// A manager has no `role`.
data PersonView is Json { id: Text, name: Text, role: Role?, disabled: Bool = false }
data PersonList is Json { people: List<PersonView> }

fn add_person(caller: Staff<Text>, request: Request, new: NewPerson) -> Response {
  password = members.hash_password(new.password, database)
  database.write(request, caller, (state, tx) => {
    member = members.add_account(edit tx, new.name, password, database)
    state.roles.insert(member.id, new.role)
    Created(PersonView { id: member.id, name: member.name, role: new.role }).respond()
  })
}

fn list_people(_: SignedIn<Text>, request: Request) -> PersonList {
  everyone = database.members().list().items
  database.read(request, state => {
    people = everyone.map(member => {
      members.Member { id, name, disabled, .. } = member
      PersonView { id, name, role: state.roles.get(id), disabled }
    })

    PersonList { people }
  })
}

// The account is kept, so that a sample's history still says who did what.
fn disable_person(caller: Staff<Text>, request: Request, id: Str) -> Response {
  database.write(request, caller, (_, tx) => {
    members.disable(edit tx, id, members.as_staff(caller), database)
    http.empty(204)
  })
}
