// The update at start, which reads an earlier release's notes again.
part of state

// A note stores its marks' descriptions, so raise this whenever a sound is read or classed anew.
const current_phonetics_version = 3

// Brings the notes up to that version. It's safe to run this again after a crash.
pub fn reread_notes() {
  saved = database.state()
  if saved.phonetics_version == current_phonetics_version { return }
  for key in saved.notes.all().keys() {
    note = saved.reread_note(key) else continue
    database.change(rules.no_caller(), (state, tx) => {
      tx.allow_when_full()
      state.notes.put(key, Private(key.0, note))
    })
  }

  database.change(rules.no_caller(), (state, tx) => {
    tx.allow_when_full()
    state.phonetics_version = current_phonetics_version
  })
}

// Returns none if its marks are read just as before.
fn State.reread_note(self, key: InStudio) -> Note? {
  // The same spots are marked, in the same order.
  claim if result is some(updated)
      and @notes.row(key)?.read(private_rows.read_as(key.0)) is some(was) {
    have_same_spots(updated.marks().examples, was.marks().examples)
      and have_same_spots(updated.marks().exceptions, was.marks().exceptions)
  }

  stored = try @notes.get(key)
  note = open_row(stored, key.0)
  marks = Marks {
    examples: note.marks().examples.map(place => @reread_place(key.0, place)),
    exceptions: note.marks().exceptions.map(place => @reread_place(key.0, place)),
  }

  if marks == note.marks() { none } else { note.with_reading(marks) }
}

spec fn have_same_spots(now: [Place], before: [Place]) -> Bool {
  now.size == before.size and every at, place in now { place.spot == before[at].spot }
}

fn State.reread_place(self, studio: Str, place: Place) -> Place {
  stored = @pieces.get((studio, place.spot.piece)) else panic("a marked piece can't be deleted")
  open_row(stored, studio).lyrics.place_at(place.spot)
    else panic("lyrics don't change under a mark")
}
