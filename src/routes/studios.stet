// Opening a studio, which makes a member a coach.
import error
import json { Json }
import settings
import server/http { Request, Response, SignedIn }
import server/private_rows { Private }
import server/verbs { Verbs }
import /src/access
import /src/approval
import /src/state { database, State, Studio }
import /src/wording { Title }
import ./paging { Page, Wanted }

pub fn add_routes(edit router: http.Router<Text>) {
  router.write("POST /studios", create)
  router.read("GET /studios", list)
}

data NewStudio is Json { name: Title, code: Text? }
data StudioView is Json { id: Text, name: Text }

fn create(caller: SignedIn<Text>, request: Request, new: NewStudio) -> Response {
  database.write(request, caller, (state, tx) => {
    approved = settings.Given<approval.Policy>.get().approve(new.code)
    id = tx.user_id
    if state.studios.has(id) {
      fail error.conflict("you already have a studio", code: "has_studio")
    }

    state.studios.insert(id, Private(id, Studio(new.name, approved)))
    http.json_of(201, StudioView { id, name: new.name })
  })
}

data MyStudios { coaching: StudioView?, studying: Page<StudioView> }
MyStudios is Json { writes_null = true }

fn list(caller: SignedIn<Text>, request: Request, wanted: Wanted) -> MyStudios {
  database.read(request, state => {
    enrollments = state.students.all_with_key(it => it.member, caller.id)
    page = enrollments.page(wanted.from, wanted.limit, ((id, _), _) => view(state, caller, id))
    MyStudios {
      coaching: if state.studios.has(caller.id) { view(state, caller, caller.id) } else { none },
      studying: paging.reply(page),
    }
  })
}

fn view(state: State, caller: SignedIn<Text>, id: Str) -> StudioView {
  StudioView { id, name: access.viewer_for(state, caller, id).studio(state).name }
}
