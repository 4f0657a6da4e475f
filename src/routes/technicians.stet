// The routes for the technicians who can be sent to wait for an inspector.
import error
import json { Json }
import server/http { Created, Reply, Request, Response }
import server/members
import server/verbs { Verbs }
import /src/access { Clerk }
import /src/calendar
import /src/planning/visits { Technician }
import /src/schedule
import /src/state { database }

pub fn add_routes(edit router: http.Router<Text>) {
  router.read("GET /technicians", list)
  router.with(schedule.large_change, group => {
    group.with(members.slow, hashing => hashing.write("POST /technicians", add))
    group.write("DELETE /technicians/:id", remove)
  })
}

data NewTechnician is Json { name: Text, password: Text }

fn add(clerk: Clerk, request: Request, new: NewTechnician) -> Response {
  password = members.hash_password(new.password, database)
  database.write(request, clerk, (state, tx) => {
    member = members.add_account(edit tx, new.name, password, database)
    state.technicians.insert(member.id, member.name)
    _ = schedule.revise_upcoming(edit state, tx.now)
    Created(Technician { id: member.id, name: member.name }).respond()
  })
}

data Roster is Json { technicians: List<Technician> }

fn list(_: Clerk, request: Request) -> Roster {
  database.read(request, state => Roster { technicians: state.roster() })
}

fn remove(clerk: Clerk, request: Request, id: Str) -> Response {
  database.write(request, clerk, (state, tx) => {
    if not state.technicians.has(id) { fail error.not_found() }
    schedule.check_can_leave(state, id, calendar.date_of(tx.now), tx.now)
    members.remove_account(edit tx, id, members.as_staff(clerk), database)
    state.technicians.remove(id)
    _ = state.days_off.remove_range(:under(id))
    http.json_of(200, schedule.revise_upcoming(edit state, tx.now))
  })
}
