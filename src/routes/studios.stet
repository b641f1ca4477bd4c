// Opening a studio, which makes a member a coach.
import error
import json { Json }
import server/http { Request, Response, SignedIn }
import server/private_rows { Private }
import server/verbs { Verbs }
import /src/state { database, Studio, Title }

pub fn add_routes(edit router: http.Router<Text>) { router.write("POST /studios", create) }

data NewStudio is Json { name: Title }
data StudioView is Json { id: Text, name: Text }

fn create(caller: SignedIn<Text>, request: Request, new: NewStudio) -> Response {
  database.write(request, caller, (state, tx) => {
    id = tx.user_id
    if state.studios.has(id) {
      fail error.conflict("you already have a studio", code: "has_studio")
    }

    state.studios.insert(id, Private(id, Studio { name: new.name }))
    http.json_of(201, StudioView { id, name: new.name })
  })
}
