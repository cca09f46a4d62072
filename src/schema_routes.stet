// The routes by which administrators define record types.
import error
import json { Json }
import server/http { Created, Reply, Request, Response }
import server/verbs { Verbs }
import ./access { Administrator }
import ./state { database, Name, RecordType }

pub fn add_routes(edit router: http.Router<Text>) { router.write("POST /types", add_type) }

data NewType is Json { name: Name }

fn add_type(caller: Administrator, request: Request, new: NewType) -> Response {
  database.write(request, caller, (state, _) => {
    if state.types.has(new.name) {
      fail error.conflict("that type already exists", code: "taken")
    }

    state.types.insert(new.name, RecordType {})
    Created(new).respond()
  })
}
