// When a page of passages ends before it has reached its `limit`.
import json
import /src/diction/lyrics { Line }
import ./passage { Passage }

// Callers are promised that a page ends once its passages have reached 1 MB of JSON. That's counted
// apart from the work, so that tuning the work can't let a page grow past it.
const bytes_per_page = 1_000_000

// A page also ends once it has taken this much work, so that even the largest studio is answered
// promptly. The unit is one comparison of a note with a sound.
const work_per_page = 50_000_000
const work_to_read_char = 100
const work_to_show_note = 5_000
const work_to_send_byte = 50

// What a page has used so far.
pub type Budget { bytes: Int = 0, work: Int = 0 }

pub fn Budget.new() -> Budget { Budget {} }

pub fn Budget.is_spent(self) -> Bool { @bytes >= bytes_per_page or @work >= work_per_page }

pub fn Budget.count_search(edit self, line: Line, note_count: Int) {
  (written, transcribed) = (line.text.char_count(), line.ipa.char_count())
  @work += (written + transcribed) * work_to_read_char + transcribed * note_count
}

pub fn Budget.count_passage(edit self, found: Passage) {
  size = json.encode(found).size
  @bytes += size
  @work += found.places.sum(place => place.notes.size) * work_to_show_note
    + size * work_to_send_byte
}
