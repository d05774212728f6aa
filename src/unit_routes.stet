// The routes for units.
import error
import json { Json }
import server/http { Created, Reply, Request, Response, SignedIn }
import server/verbs { Verbs }
import ./state { database }
import ./units { Label, Unit, UnitId }

pub fn add_routes(edit router: http.Router<Text>) { router.write("POST /units", create) }

data UnitSummary is Json { id: Text, name: Text, region: Text }

fn summary(id: Str, unit: Unit) -> UnitSummary {
  UnitSummary { id, name: unit.name, region: unit.region }
}

data NewUnit is Json { id: UnitId, name: Label, region: Label }

fn create(editor: SignedIn<Text>, request: Request, new: NewUnit) -> Response {
  database.write(request, editor, (state, _) => {
    if state.units.has(new.id) {
      fail error.conflict("Another unit has that id.", code: "taken")
    }

    unit = Unit { name: new.name, region: new.region }
    state.units.insert(new.id, unit)
    Created(summary(new.id, unit)).respond()
  })
}
