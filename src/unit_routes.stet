// The routes for units.
import error
import json { Json }
import server/http { Anyone, Created, Reply, Request, Response, SignedIn }
import server/verbs { Verbs }
import ./loops
import ./state { database }
import ./units { Label, Unit, UnitId }

pub fn add_routes(edit router: http.Router<Text>) {
  router.read("GET /units", list)
  router.read("GET /units/:id", show)
  router.write("POST /units", create)
  router.write("PUT /units/:id", relabel)
}

data UnitSummary is Json { id: Text, name: Text, region: Text }

fn summary(id: Str, unit: Unit) -> UnitSummary {
  UnitSummary { id, name: unit.name, region: unit.region }
}

type PageSize = Int where 1 <= it <= 200
data PageQuery is http.Query { cursor: Text = "", limit: PageSize = 50 }

data UnitPage { units: List<UnitSummary>, next: Text? }
UnitPage is Json { writes_null = true }

fn list(_: Anyone, request: Request, query: PageQuery) -> UnitPage {
  database.read(request, state => {
    page = state.units.all().page(query.cursor, query.limit, (id, unit) => some(summary(id, unit)))
    UnitPage { units: page.items, next: page.next }
  })
}

fn show(_: Anyone, id: Str) -> UnitSummary {
  summary(id, error.found(database.state().units.get(id)))
}

data NewUnit is Json { id: UnitId, name: Label, region: Label }

fn create(editor: SignedIn<Text>, request: Request, new: NewUnit) -> Response {
  database.write(request, editor, (state, _) => {
    if state.units.has(new.id) {
      fail error.conflict("Another unit has that id.", code: "taken")
    }

    unit = Unit { name: new.name, region: new.region }
    spec before = state.units
    state.units.insert(new.id, unit)
    proof loops.same_links_keep_no_loops(before, state.units, new.id)
    Created(summary(new.id, unit)).respond()
  })
}

data Labels is Json { name: Label, region: Label }

fn relabel(editor: SignedIn<Text>, request: Request, id: Str, labels: Labels) -> Response {
  database.write(request, editor, (state, _) => {
    unit = Unit { ..error.found(state.units.get(id)), name: labels.name, region: labels.region }
    spec before = state.units
    state.units.put(id, unit)
    proof loops.same_links_keep_no_loops(before, state.units, id)
    http.json_of(200, summary(id, unit))
  })
}
