// Descriptions of a sound and its surroundings.
//
// A field that is none asks for nothing. A place in the lyrics is described in full, so the same
// type serves for one place and for all that several have in common.
import json { Json }
import ./chart { Articulation, Backness, Height, Manner }

// A sound that has no neighbor on one side has the word's `edge` there.
pub type Kind = vowel | consonant | edge
pub type Stress = primary | secondary | unstressed
pub type SyllablePart = onset | nucleus | coda

// To add a quality:
// - Give it a default of none here, and add it to `SoundClass.fits` and `SoundClass.shared_with`.
// - Set it in `sounds.classify`, and add it to the expected classes in chart.tests.
// - In misfits.stet, add it to `class_fits` and raise `class_width`. Just one more will fit.
// - Notes store these, so raise `current_phonetics_version` and run `stet accept`.
pub data SoundClass {
  symbol: Text? = none,
  letter: Text? = none,  // This is the symbol without its marks.
  kind: Kind? = none,
  articulation: Articulation? = none,
  manner: Manner? = none,
  is_obstruent: Bool? = none,
  is_palatalized: Bool? = none,
  is_aspirated: Bool? = none,
  height: Height? = none,
  backness: Backness? = none,
  is_rounded: Bool? = none,
  is_tense: Bool? = none,
  is_diphthong: Bool? = none,
  is_voiced: Bool? = none,
  is_nasal: Bool? = none,
  is_rhotic: Bool? = none,
  is_long: Bool? = none,
  is_syllabic: Bool? = none,
}

// A new field also goes in `fits`, `shared_with`, `surroundings.describe_word` and
// `misfits.position_fits`, and is stored in notes as a new quality is.
pub data Description {
  sound: SoundClass,
  preceded_by: SoundClass,
  followed_by: SoundClass,
  stress: Stress?,
  is_stressed: Bool?,
  syllable_part: SyllablePart?,
  starts_syllable: Bool?,
  ends_syllable: Bool?,
  starts_word: Bool?,
  ends_word: Bool?,
}

pub Description is Json

// Whether `other` has everything that this description asks for.
pub fn Description.fits(self, other: Description) -> Bool {
  @sound.fits(other.sound)
    and @preceded_by.fits(other.preceded_by)
    and @followed_by.fits(other.followed_by)
    and allows(@stress, other.stress)
    and allows(@is_stressed, other.is_stressed)
    and allows(@syllable_part, other.syllable_part)
    and allows(@starts_syllable, other.starts_syllable)
    and allows(@ends_syllable, other.ends_syllable)
    and allows(@starts_word, other.starts_word)
    and allows(@ends_word, other.ends_word)
}

// Returns the narrowest description that fits all of the examples.
pub fn narrowest(examples: [Description]) -> Description {
  require not examples.is_empty()
  claim is_narrowest(result, examples)

  var found = examples[0]
  for at in 1..examples.size {
    invariant is_narrowest(found, examples[..at])

    found = found.shared_with(examples[at])
  }

  found
}

// It fits every example, and it's at least as narrow as any other description that does.
pub spec fn is_narrowest(description: Description, examples: [Description]) -> Bool {
  fits_all(description, examples) and every other: Description {
    if fits_all(other, examples) { other.fits(description) }
  }
}

pub spec fn fits_all(description: Description, examples: [Description]) -> Bool {
  every example in examples { description.fits(example) }
}

// A description that fits a narrower one also fits every place that the narrower one does.
pub proof fn fitting_is_transitive(wide: Description, narrow: Description, place: Description) {
  claim if wide.fits(narrow) and narrow.fits(place) { wide.fits(place) }
}

// This can't be proved if `fits` overlooks a field.
pub proof fn every_field_counts(a: Description, b: Description) {
  claim (a.fits(b) and b.fits(a)) == (a == b)
}

pub fn Description.shared_with(self, other: Description) -> Description {
  claim result.fits(self) and result.fits(other)
  claim every wide: Description {
    if wide.fits(self) and wide.fits(other) { wide.fits(result) }
  }

  Description {
    sound: @sound.shared_with(other.sound),
    preceded_by: @preceded_by.shared_with(other.preceded_by),
    followed_by: @followed_by.shared_with(other.followed_by),
    stress: common(@stress, other.stress),
    is_stressed: common(@is_stressed, other.is_stressed),
    syllable_part: common(@syllable_part, other.syllable_part),
    starts_syllable: common(@starts_syllable, other.starts_syllable),
    ends_syllable: common(@ends_syllable, other.ends_syllable),
    starts_word: common(@starts_word, other.starts_word),
    ends_word: common(@ends_word, other.ends_word),
  }
}

pub fn SoundClass.fits(self, other: SoundClass) -> Bool {
  allows(@symbol, other.symbol)
    and allows(@letter, other.letter)
    and allows(@kind, other.kind)
    and allows(@articulation, other.articulation)
    and allows(@manner, other.manner)
    and allows(@is_obstruent, other.is_obstruent)
    and allows(@is_palatalized, other.is_palatalized)
    and allows(@is_aspirated, other.is_aspirated)
    and allows(@height, other.height)
    and allows(@backness, other.backness)
    and allows(@is_rounded, other.is_rounded)
    and allows(@is_tense, other.is_tense)
    and allows(@is_diphthong, other.is_diphthong)
    and allows(@is_voiced, other.is_voiced)
    and allows(@is_nasal, other.is_nasal)
    and allows(@is_rhotic, other.is_rhotic)
    and allows(@is_long, other.is_long)
    and allows(@is_syllabic, other.is_syllabic)
}

pub fn SoundClass.shared_with(self, other: SoundClass) -> SoundClass {
  SoundClass {
    symbol: common(@symbol, other.symbol),
    letter: common(@letter, other.letter),
    kind: common(@kind, other.kind),
    articulation: common(@articulation, other.articulation),
    manner: common(@manner, other.manner),
    is_obstruent: common(@is_obstruent, other.is_obstruent),
    is_palatalized: common(@is_palatalized, other.is_palatalized),
    is_aspirated: common(@is_aspirated, other.is_aspirated),
    height: common(@height, other.height),
    backness: common(@backness, other.backness),
    is_rounded: common(@is_rounded, other.is_rounded),
    is_tense: common(@is_tense, other.is_tense),
    is_diphthong: common(@is_diphthong, other.is_diphthong),
    is_voiced: common(@is_voiced, other.is_voiced),
    is_nasal: common(@is_nasal, other.is_nasal),
    is_rhotic: common(@is_rhotic, other.is_rhotic),
    is_long: common(@is_long, other.is_long),
    is_syllabic: common(@is_syllabic, other.is_syllabic),
  }
}

pub fn allows<T: Equal>(wanted: T?, found: T?) -> Bool { wanted is none or wanted == found }

fn common<T: Equal + Copy>(a: T?, b: T?) -> T? {
  if a == b { a } else { none }
}
