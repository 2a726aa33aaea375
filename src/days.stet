// The routes with which an engineer sets up test days.
import format
import json { Json }
import server/http { Created, Reply, Request, Response, SignedIn }
import server/private_rows { Private }
import server/verbs { Verbs }
import ./brief { Brief }
import ./day { Day }
import ./state { database }
import ./supplies { Supplies }

pub fn add_routes(edit router: http.Router<Text>) { router.write("POST /days", create) }

data NewDay is Json { brief: format.Flat<Brief>, supplies: Supplies }
data DayView is Json { id: Text, brief: format.Flat<Brief>, supplies: Supplies }

fn view(id: Str, day: Day) -> DayView {
  DayView { id, brief: format.Flat(day.brief), supplies: day.supplies }
}

fn create(caller: SignedIn<Text>, request: Request, new: NewDay) -> Response {
  database.write(request, caller, (state, tx) => {
    id = tx.new_id()
    day = Day(new.brief.value, new.supplies)
    state.days.insert(id, Private(tx.user_id, day))
    Created(view(id, day)).respond()
  })
}
