// The cursor that says where the next page of passages starts.
import codec
import error
import json
import sha256
import /src/access { Viewer }
import /src/diction/lyrics { Ordinal }
import /src/diction/repertoire { Assignment }
import /src/state { State }

// A piece's index in the order, and a line of that piece.
pub data Position { index: Size, line: Ordinal }

// A cursor names its piece, so it only leads back to its position if no piece is listed twice.
pub spec fn has_no_repeats(order: [Assignment]) -> Bool {
  every later in 0..order.size {
    every earlier in 0..later { order[earlier].piece != order[later].piece }
  }
}

pub fn write_cursor(state: State, viewer: Viewer, order: [Assignment], position: Position) -> Text {
  require position.index < order.size
  claim if succeeds and has_no_repeats(order) {
    read_cursor(state, viewer, order, result) == position
  }

  basis = fingerprint(state, viewer, order, position.index)
  "{order[position.index].piece}.{basis}.{position.line}"
}

// Going on from a piece that has moved, or from a line's number in lyrics that were revised, would
// skip or repeat passages. So a cursor also says which pieces came first, and what its lyrics were.
fn fingerprint(state: State, viewer: Viewer, order: [Assignment], index: Size) -> Text {
  passed = order[..index].map(assignment => assignment.piece)
  sung = viewer.piece(state, order[index].piece).lyrics
  lines = sung.lines.map(line => (line.text, line.ipa))
  codec.hex(sha256.sha256(json.encode((passed, sung.language, lines)))[..8])
}

pub fn read_cursor(state: State, viewer: Viewer, order: [Assignment], cursor: Str) -> Position {
  claim if cursor.is_empty() { succeeds and result == Position { index: 0, line: 1 } }

  if cursor.is_empty() { return Position { index: 0, line: 1 } }
  (head, digits) = cursor.cut_last('.')
  (piece, basis) = head.cut_last('.')
  if order.find_where(assignment => assignment.piece == piece) is some(index)
      and basis == fingerprint(state, viewer, order, index)
      and digits?.to_int() is some(line)
      and line >= 1 {
    return Position { index, line }
  }

  fail error.bad_request("that cursor isn't in this list, so start again", code: "bad_cursor")
}
