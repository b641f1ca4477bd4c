// A student's pieces and performances, and the order in which to practice the pieces.
import json { Json }

pub data Performance is Json { id: Text, title: Text, starts_at: Moment, program: List<Text> }
pub data Repertoire { pieces: List<Text> = [], performances: List<Performance> = [] }

// The practice order is made from `pieces`, so it would miss a piece that was only on a program.
pub fn Repertoire.lists_each_piece_once(self) -> Bool {
  listed = Set.of(@pieces)
  listed.size == @pieces.size
    and @performances.all(performance => performance.program.all(piece => listed.has(piece)))
}

// A piece that is to be performed joins the repertoire.
pub fn Repertoire.schedule(edit self, take performance: Performance) {
  claim @performances == old @performances + [old performance]
  claim every piece: Text {
    @pieces.has(piece) == ((old @pieces).has(piece) or (old performance).program.has(piece))
  }

  for piece in performance.program { @pieces.push_unique(piece) }
  @performances.push(performance)
}

pub fn Repertoire.drop_piece(edit self, piece: Str) {
  claim @pieces == (old @pieces).filter(id => id != piece)
  claim @performances.size == (old @performances).size
  claim every at, was in old @performances {
    @performances[at] == Performance { ..was, program: was.program.filter(id => id != piece) }
  }

  @pieces.retain(id => id != piece)
  for edit performance in @performances { performance.program.retain(id => id != piece) }
}

// A piece, and the next performance that has it.
pub data Assignment { piece: Text, performance: Performance? }

pub fn Repertoire.practice_order(self, now: Moment) -> List<Assignment> {
  claim result.size == @pieces.size
  claim every assignment in result { @pieces.has(assignment.piece) }
  claim every piece in @pieces {
    any assignment in result { assignment.piece == piece }
  }

  claim every assignment in result { @is_next(assignment.performance, assignment.piece, now) }
  claim every later in 0..result.size {
    every earlier in 0..later { is_needed_as_soon(result[earlier], result[later]) }
  }

  // No piece is put ahead of one that is to be performed before it.
  claim every performance in @performances {
    every later in 0..result.size {
      if now <= performance.starts_at and performance.program.has(result[later].piece) {
        every earlier in 0..later {
          any other in @performances {
            now <= other.starts_at <= performance.starts_at
              and other.program.has(result[earlier].piece)
          }
        }
      }
    }
  }

  claim is_permutation(result.map(assignment => assignment.piece), @pieces)

  @pieces
    .map(piece => Assignment { piece, performance: @next_performance(piece, now) })
    .sorted_by(urgency)
}

spec fn is_needed_as_soon(first: Assignment, second: Assignment) -> Bool {
  later = second.performance else return true
  first.performance is some(sooner) and sooner.starts_at <= later.starts_at
}

// Whether `found` is the earliest upcoming performance of the piece, or none if it has none.
spec fn Repertoire.is_next(self, found: Performance?, piece: Str, now: Moment) -> Bool {
  is_earliest = every other in @performances {
    if now <= other.starts_at and other.program.has(piece) {
      found is some(next) and next.starts_at <= other.starts_at
    }
  }

  chosen = found else return is_earliest
  is_earliest
    and @performances.has(chosen)
    and now <= chosen.starts_at
    and chosen.program.has(piece)
}

fn Repertoire.next_performance(self, piece: Str, now: Moment) -> Performance? {
  claim @is_next(result, piece, now)

  @performances
    .filter(performance => now <= performance.starts_at and performance.program.has(piece))
    .min_by(performance => performance.starts_at)
}

// Sorts by performance and then by position in its program, and puts unscheduled pieces last.
fn urgency(assignment: Assignment) -> (Bool, Moment, Text, Int) {
  performance = assignment.performance else return (true, Moment.epoch(), "", 0)
  position = performance.program.find(assignment.piece) else panic("the piece is on that program")
  (false, performance.starts_at, performance.id, position)
}
