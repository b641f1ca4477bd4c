// A stored note.
//
// An update that reads IPA differently can make a note's marks clash. No description fits those, so
// the note keeps its old `Reach`, and its marks are stored beside that. Only this module can tell
// where they are.
import server/store
import ./diction/descriptions { Description }
import ./diction/reach { Clash, Marks, Reach }
import ./diction/suggestions { Survey }
import ./diction/travel { TravelingNote }
import ./wording { Message }

// Each page of passages reads all of its studio's notes, so their marks are shared and not copied.
pub type Note {
  pub text: Message,
  // Where it appears. The marks in this are as an earlier release read them if they now clash.
  reach: Frozen<Reach>,
  pub is_draft: Bool = false,
  // Its marks as they're now read, if they clash. They're on the same spots as those in `reach`.
  clashing_marks: Frozen<Marks>? = none,
}

pub Note is store.Row

pub fn Note.new(text: Message, take found: Reach, is_draft: Bool = false) -> Note {
  Note { text, reach: Frozen.of(found), is_draft }
}

// What the lyrics have at the note's marks, as they're now read.
pub fn Note.marks(self) -> read Marks {
  if @clashing_marks is some(marks) { marks.value } else { @reach.marks }
}

pub fn Note.language(self) -> Str { @marks().language() }

pub fn Note.has_clashes(self) -> Bool { @clashing_marks is not none }

pub fn Note.clashes(self) -> List<Clash> {
  marks = @clashing_marks else return []
  :clashes(clashes) = reach.find(marks) else panic("these marks clashed when they were stored")
  clashes
}

// These three say where the note appears. While its marks clash, they go by its old description.
pub fn Note.description(self) -> read Description { @reach.description }

pub fn Note.traveling(self, id: Str) -> TravelingNote {
  TravelingNote { id, text: @text, reach: @reach }
}

pub fn Note.new_survey(self, symbol: Text?) -> Survey { Survey(@reach, symbol) }

// Returns the note with the marks and the description that were found. Those agree, so any clash
// is over.
pub fn Note.with_reach(self, take found: Reach) -> Note {
  Note { ..self, reach: Frozen.of(found), clashing_marks: none }
}

// Returns the note with a new reading of its marks.
pub fn Note.with_reading(self, marks: Marks) -> Note {
  // Nothing that the coach wrote or marked is lost, whether or not the marks clash.
  claim result.text == @text and result.is_draft == @is_draft and result.marks() == marks

  // It's just as if she had sent those marks today, except that a clash leaves it where it was.
  claim if reach.find(marks) is :found(found) {
    result.reach == found and result.clashes().is_empty()
  }

  claim if reach.find(marks) is :clashes(clashes) {
    result.reach == @reach and result.clashes() == clashes
  }

  match reach.find(marks) {
    :found(found) => @with_reach(found)
    :clashes(_) => Note { ..self, clashing_marks: Frozen.of(marks) }
    :other_language(_) => panic("lyrics don't change under a mark")
  }
}
