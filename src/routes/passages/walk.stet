// Walks through the pieces in their order, and collects one page of passages.
import /src/access { Viewer }
import /src/diction/repertoire { Assignment }
import /src/diction/travel { NotedPlace, TravelingNote }
import /src/routes/paging { PageSize }
import /src/state { State }
import ./budget { Budget }
import ./cursors { Position, has_no_repeats }
import ./passage { Passage, has_texts }

// The passages before `end`, whose index is the order's size if there are no more.
pub data Stretch { passages: List<Passage>, end: Position }

pub fn walk(
  state: State,
  viewer: Viewer,
  order: [Assignment],
  notes: [TravelingNote],
  start: Position,
  limit: PageSize,
) -> Stretch {
  claim if succeeds {
    result.end.index <= order.size and result.passages.size <= limit
  }

  // A page always moves on from its start, so paging comes to an end.
  claim if succeeds {
    result.end.index == order.size or is_between(start, start.index, start.line, result.end)
  }

  // Each line from the start to the end is a passage if it has notes.
  claim if succeeds {
    every index, assignment in order {
      if start.index <= index <= result.end.index {
        piece = viewer.piece(state, assignment.piece)
        every line in 1..=piece.lyrics.lines.size {
          if is_between(start, index, line, result.end) {
            shown = travel.noted_places(piece.lyrics, assignment.piece, line, notes)
            shown.is_empty() or has_passage(result.passages, assignment.piece, line, shown)
          }
        }
      }
    }
  }

  // There are no other passages.
  claim if succeeds {
    every found in result.passages {
      any index, assignment in order {
        assignment.piece == found.piece and is_between(start, index, found.line, result.end)
      }
    }
  }

  claim if succeeds {
    every found in result.passages {
      sung = viewer.piece(state, found.piece).lyrics
      1 <= found.line <= sung.lines.size
        and found.places == travel.noted_places(sung, found.piece, found.line, notes)
        and not found.places.is_empty()
    }
  }

  // A student can read each note that a passage names.
  claim if succeeds {
    every found in result.passages { has_texts(found, notes) }
  }

  claim if succeeds and has_no_repeats(order) { follows_order(result.passages, order) }

  var passages = List<Passage>(), budget = Budget()
  for index in start.index..order.size {
    assignment = order[index]
    piece = viewer.piece(state, assignment.piece)
    first_line = if index == start.index { start.line } else { 1 }
    for line in first_line..piece.lyrics.lines.size + 1 {
      shown = travel.noted_places(piece.lyrics, assignment.piece, line, notes)
      is_full = passages.size == limit and not shown.is_empty()
      if is_full or budget.is_spent() { return Stretch { passages, end: Position { index, line } } }

      budget.count_search(piece.lyrics.lines[line - 1], notes.size)
      if not shown.is_empty() {
        found = Passage(assignment, piece, line, shown, notes)
        budget.count_passage(found)
        passages.push(found)
      }
    }
  }

  Stretch { passages, end: Position { index: order.size, line: 1 } }
}

spec fn is_between(start: Position, index: Int, line: Int, end: Position) -> Bool {
  (start.index < index or (start.index == index and start.line <= line))
    and (index < end.index or (index == end.index and line < end.line))
}

spec fn has_passage(passages: [Passage], piece: Str, line: Int, places: [NotedPlace]) -> Bool {
  any found in passages {
    found.piece == piece and found.line == line and found.places == places
  }
}

// The pieces come as they do in the order, each with its lines from first to last.
spec fn follows_order(passages: [Passage], order: [Assignment]) -> Bool {
  every later in 0..passages.size {
    every earlier in 0..later {
      (first, second) = (passages[earlier], passages[later])
      index_of(first.piece, order) < index_of(second.piece, order)
        or (first.piece == second.piece and first.line < second.line)
    }
  }
}

spec fn index_of(piece: Str, order: [Assignment]) -> Int {
  order.find_where(assignment => assignment.piece == piece) else order.size
}
