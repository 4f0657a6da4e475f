// The routes for the technicians who can be sent to wait for an inspector.
import json { Json }
import server/http { Created, Reply, Request, Response }
import server/members
import server/verbs { Verbs }
import /src/access { Clerk }
import /src/state { database }

pub fn add_routes(edit router: http.Router<Text>) {
  router.with(members.slow, group => group.write("POST /technicians", add))
}

data NewTechnician is Json { name: Text, password: Text }
data Technician is Json { id: Text, name: Text }

fn add(clerk: Clerk, request: Request, new: NewTechnician) -> Response {
  password = members.hash_password(new.password, database)
  database.write(request, clerk, (state, tx) => {
    member = members.add_account(edit tx, new.name, password, database)
    state.technicians.insert(member.id, member.name)
    Created(Technician { id: member.id, name: member.name }).respond()
  })
}
