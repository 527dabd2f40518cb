// The lab's people. Nobody joins by themselves: a manager adds them.
import json { Json }
import server/http { Anyone, Created, NoLimit, Reply, Request, Response, SignedIn, Staff }
import server/members
import server/verbs { Verbs }
import ./state { database, Role }

pub fn add_routes(edit router: http.Router<Text>) {
  router.write("POST /logout", log_out)

  // These hash a password, so they get a longer time limit.
  router.with(members.slow, group => {
    group.write("POST /login", log_in)
    group.write("POST /people", add_person)
  })
}

// server/members limits this itself.
fn log_in(_: Anyone<NoLimit>, request: Request) -> Response {
  members.log_in_by_name(request, database)
}

fn log_out(caller: SignedIn<Text>, request: Request) -> Response {
  members.log_out(request, caller, database)
}

data NewPerson is Json { name: Text, password: Text, role: Role }
data PersonView is Json { id: Text, name: Text, role: Role }

fn add_person(caller: Staff<Text>, request: Request, new: NewPerson) -> Response {
  password = members.hash_password(new.password, database)
  database.write(request, caller, (state, tx) => {
    member = members.add_account(edit tx, new.name, password, database)
    state.roles.insert(member.id, new.role)
    Created(PersonView { id: member.id, name: member.name, role: new.role }).respond()
  })
}
