// Each student's pieces and performances, which the student and the coach can both change.
import error
import json { Json }
import server/http { Request, Response, SignedIn }
import server/private_rows { Private }
import server/verbs { Verbs }
import /src/access { Viewer }
import /src/diction/repertoire { Performance, Repertoire }
import /src/state { database, State }
import /src/wording { Title }

pub fn add_routes(edit router: http.Router<Text>) {
  router.read("GET /studios/:studio/students/:student", show)
  router.write("PUT /studios/:studio/students/:student/pieces/:piece", add_piece)
  router.write("DELETE /studios/:studio/students/:student/pieces/:piece", drop_piece)
  router.write("POST /studios/:studio/students/:student/performances", schedule)
  router.write("DELETE /studios/:studio/students/:student/performances/:performance", cancel)
}

const max_pieces = 200
const max_performances = 50

fn change_repertoire(edit state: State, viewer: Viewer, id: Str, change: fn(edit Repertoire)) {
  var student = viewer.student(state, id)
  change(edit student.repertoire)
  if student.repertoire.pieces.size > max_pieces {
    fail error.conflict("a student can have {max_pieces} pieces", code: "too_many")
  }

  if student.repertoire.performances.size > max_performances {
    fail error.conflict("a student can have {max_performances} performances", code: "too_many")
  }

  key = viewer.key(id)
  state.students.put(key, Private(key.0, student))
}

data StudentView is Json {
  id: Text,
  name: Text,
  pieces: List<Text>,
  performances: List<Performance>,
}

fn show(caller: SignedIn<Text>, request: Request, studio: Str, student: Str) -> StudentView {
  database.read(request, state => {
    found = access.viewer_for(state, caller, studio).student(state, student)
    Repertoire { pieces, performances } = found.repertoire
    StudentView { id: student, name: found.name, pieces, performances }
  })
}

fn add_piece(
  caller: SignedIn<Text>,
  request: Request,
  studio: Str,
  student: Str,
  piece: Str,
) -> Response {
  database.write(request, caller, (state, _) => {
    viewer = access.viewer_for(state, caller, studio)
    _ = viewer.piece(state, piece)
    change_repertoire(edit state, viewer, student, own => own.pieces.push_unique(piece))
    http.empty(204)
  })
}

fn drop_piece(
  caller: SignedIn<Text>,
  request: Request,
  studio: Str,
  student: Str,
  piece: Str,
) -> Response {
  database.write(request, caller, (state, _) => {
    viewer = access.viewer_for(state, caller, studio)
    if not viewer.student(state, student).repertoire.pieces.has(piece) { fail error.not_found() }
    change_repertoire(edit state, viewer, student, own => own.drop_piece(piece))
    http.empty(204)
  })
}

// Deleting a piece rewrites every student who has it, and their programs have to fit in one change.
type Program = List<Text> where 1 <= it.size <= 50
data NewPerformance is Json { title: Title, starts_at: Moment, program: Program }

fn schedule(
  caller: SignedIn<Text>,
  request: Request,
  studio: Str,
  student: Str,
  new: NewPerformance,
) -> Response {
  database.write(request, caller, (state, tx) => {
    viewer = access.viewer_for(state, caller, studio)
    if not new.program.all(piece => state.pieces.has(viewer.key(piece))) {
      fail error.new(
        422,
        "the program has a piece that isn't in this studio",
        code: "no_such_piece",
      )
    }

    NewPerformance { title, starts_at, program } = new
    performance = Performance { id: tx.new_id(), title, starts_at, program }
    change_repertoire(edit state, viewer, student, own => own.schedule(performance))
    http.json_of(201, performance)
  })
}

fn cancel(
  caller: SignedIn<Text>,
  request: Request,
  studio: Str,
  student: Str,
  performance: Str,
) -> Response {
  database.write(request, caller, (state, _) => {
    viewer = access.viewer_for(state, caller, studio)
    scheduled = viewer.student(state, student).repertoire.performances
    index = error.found(scheduled.find_where(it => it.id == performance))
    change_repertoire(edit state, viewer, student, own => { _ = own.performances.remove(index) })
    http.empty(204)
  })
}
