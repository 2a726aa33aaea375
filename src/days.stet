// The routes with which an engineer sets up test days.
import format
import json { Json }
import server/http { Created, Request, Response, SignedIn }
import server/verbs { Verbs }
import ./access
import ./brief { Brief }
import ./day { Day }
import ./state { database, Role }
import ./supplies { Supplies }

pub fn add_routes(edit router: http.Router<Text>) {
  // allow(mass-assignment): the engineer sets both of a refuel's figures
  router.write("POST /days", create)
  router.read("GET /days", list)
  router.read("GET /days/:id", show)
  router.write("DELETE /days/:id", delete)
}

data NewDay is Json { brief: format.Flat<Brief>, supplies: Supplies }
data DayView is Json { id: Text, brief: format.Flat<Brief>, supplies: Supplies }

fn view(id: Str, day: Day) -> DayView {
  DayView { id, brief: format.Flat(day.progress.brief), supplies: day.progress.supplies }
}

fn create(caller: SignedIn<Text>, request: Request, new: NewDay) -> Response {
  database.write(request, caller, (state, tx) => {
    id = tx.new_id()
    day = Day(new.brief.value, new.supplies, tx.now)
    state.add_day(id, tx.user_id, day)
    Created(view(id, day)).respond()
  })
}

type PageSize = Int where 1 <= it <= 200
data Wanted is http.Query { from: Text = "", limit: PageSize = 50 }
data DaySummary is Json { id: Text, name: Text, closes_at: Moment, role: Role }
data DayList is Json { days: List<DaySummary>, next: Text? }

// Lists the days whose crew the caller is on, newest first.
fn list(caller: SignedIn<Text>, request: Request, wanted: Wanted) -> DayList {
  database.read(request, state => {
    places = state.crew.all_with_key(it => it.member, caller.id).reversed()
    page = places.page(wanted.from, wanted.limit, ((id, _), role) => {
      brief = access.day(state, caller, id).progress.brief
      DaySummary { id, name: brief.name, closes_at: brief.closes_at, role }
    })

    DayList { days: page.items, next: page.next }
  })
}

fn show(caller: SignedIn<Text>, request: Request, id: Str) -> DayView {
  database.read(request, state => view(id, access.day(state, caller, id)))
}

fn delete(caller: SignedIn<Text>, request: Request, id: Str) -> Response {
  database.write(request, caller, (state, tx) => {
    access.permit(state, tx, id, :manage)
    state.remove_day(id)
    http.empty(204)
  })
}
