// The techniques that batches are declared in. One is never removed, since histories refer to it.
import error
import json { Json }
import server/http { Request, Response, SignedIn, Staff }
import server/verbs { Verbs }
import ./state { database, Technique, TechniqueCode, TechniqueName }

const max_techniques = 200

pub fn add_routes(edit router: http.Router<Text>) {
  router.read("GET /techniques", list)
  router.write("PUT /techniques/:code", add_or_rename)
}

data TechniqueView is Json { code: Text, name: Text }
data TechniqueList is Json { techniques: List<TechniqueView> }

fn list(_: SignedIn<Text>, request: Request) -> TechniqueList {
  database.read(request, state => {
    techniques =
      state.techniques.all().map(row => TechniqueView { code: row.key(), name: row.value().name })
    TechniqueList { techniques }
  })
}

data NewTechnique is Json { name: TechniqueName }

fn add_or_rename(
  coordinator: Staff<Text>,
  request: Request,
  code: TechniqueCode,
  new: NewTechnique,
) -> Response {
  database.write(request, coordinator, (state, _) => {
    state.techniques.put(code, Technique { name: new.name })
    if state.techniques.size() > max_techniques {
      fail error.conflict("there are too many techniques", code: "over_quota")
    }

    http.json_of(200, TechniqueView { code, name: new.name })
  })
}
