// The routes for who works on a day.
import error
import json { Json }
import server/http { Request, Response, SignedIn }
import server/verbs { Verbs }
import ./access
import ./state { database, Role, State }

pub fn add_routes(edit router: http.Router<Text>) {
  router.read("GET /days/:id/crew", list)
  router.write("POST /days/:id/crew", assign)
  router.write("DELETE /days/:id/crew/:member_id", remove)
}

data CrewMember is Json { id: Text, name: Text, role: Role }
data CrewView is Json { crew: List<CrewMember> }

fn list(caller: SignedIn<Text>, request: Request, id: Str) -> CrewView {
  // The crew's rows aren't private, so nothing else would notice if this check were left out.
  claim if succeeds {
    any access.day(_, viewer, day_id) returned _ { viewer.id == caller.id and day_id == id }
  }

  roles = database.read(request, state => {
    _ = access.day(state, caller, id)
    state.crew.all().under(id).to_list()
  })

  accounts = database.members()
  crew = roles.filter_map((((_, member_id), role)) => {
    // An account that has just been deleted stays on the crew until its rows are cleaned up.
    account = try accounts.get(member_id)
    CrewMember { id: member_id, name: account.name, role }
  })

  CrewView { crew }
}

type CrewRole = Role where it != :engineer, "has to be mechanic or timekeeper"
data Assignment is Json { name: Text, role: CrewRole }

// Adds someone to the crew, or gives them another role.
fn assign(caller: SignedIn<Text>, request: Request, id: Str, assignment: Assignment) -> Response {
  database.write(request, caller, (state, tx) => {
    access.permit(state, tx, id, :manage)
    account = tx.members.by_name(assignment.name)
      else fail error.new(422, "nobody has that name", code: "no_such_member")
    refuse_engineer(state, id, account.id)
    state.crew.put((id, account.id), assignment.role)
    http.json_of(200, CrewMember { id: account.id, name: account.name, role: assignment.role })
  })
}

fn remove(caller: SignedIn<Text>, request: Request, id: Str, member_id: Str) -> Response {
  database.write(request, caller, (state, tx) => {
    access.permit_removal(state, tx, id, member_id)
    _ = error.found(state.crew.get((id, member_id)))
    refuse_engineer(state, id, member_id)
    state.crew.remove((id, member_id))
    tx.withhold_stored_responses(member_id)
    http.empty(204)
  })
}

fn refuse_engineer(state: State, id: Str, member_id: Str) {
  if state.crew.get((id, member_id)) == :engineer {
    fail error.conflict("a day keeps its engineer", code: "is_engineer")
  }
}
