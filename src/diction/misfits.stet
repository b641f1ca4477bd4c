// The fields that keep a description from fitting a place, as a set of bits.
import ./descriptions { Description, SoundClass, allows }

// A set of a description's fields, with a bit for each.
pub type Fields = u64

// `SoundClass` has this many fields, and a description has three of those classes.
const class_width = 18

// A description has this many other fields, which give its sound's position and stress.
const position_width = 7

// From the lowest bit up come the position, the next sound, the previous one and the sound itself.
const followed_by_shift = position_width
const preceded_by_shift = followed_by_shift + class_width
const sound_shift = preceded_by_shift + class_width

// Only three bits are spare. That's room for one more field in `SoundClass`, or for three more of
// the others. After that, `Fields` has to be wider.
claim sound_shift + class_width <= 64

pub fn is_within(part: Fields, whole: Fields) -> Bool { (part & ~whole) == 0 }

// Returns the fields that the description would have to give up to take this place as an example.
pub fn between(description: Description, place: Description) -> Fields {
  joined(parts(description, place))
}

// With one more example, a description fits just the places whose misfits are among the example's.
pub proof fn decide_what_fits(description: Description, example: Description, place: Description) {
  claim description.shared_with(example).fits(place)
    == is_within(between(description, place), between(description, example))

  in_class(description.sound, example.sound, place.sound)
  in_class(description.preceded_by, example.preceded_by, place.preceded_by)
  in_class(description.followed_by, example.followed_by, place.followed_by)
  position_bits(position_fits(description, place), position_fits(description, example))
  joining_keeps_order(parts(description, place), parts(description, example))
}

// Two examples give the same description just when they have the same misfits.
pub proof fn tell_examples_apart(description: Description, a: Description, b: Description) {
  claim (description.shared_with(a) == description.shared_with(b))
    == (between(description, a) == between(description, b))

  decide_what_fits(description, a, b)
  decide_what_fits(description, b, a)
  descriptions.every_field_counts(description.shared_with(a), description.shared_with(b))
  within_both_ways(between(description, a), between(description, b))
}

proof fn within_both_ways(a: Fields, b: Fields) {
  claim (is_within(a, b) and is_within(b, a)) == (a == b)
}

type Part = Fields where it < 1 << class_width

data Parts { sound: Part, preceded_by: Part, followed_by: Part, position: Part }
  where position < 1 << position_width

fn parts(wanted: Description, found: Description) -> Parts {
  Parts {
    sound: unmet(class_fits(wanted.sound, found.sound)),
    preceded_by: unmet(class_fits(wanted.preceded_by, found.preceded_by)),
    followed_by: unmet(class_fits(wanted.followed_by, found.followed_by)),
    position: unmet(position_fits(wanted, found)),
  }
}

fn joined(split: Parts) -> Fields {
  (split.sound << sound_shift)
    | (split.preceded_by << preceded_by_shift)
    | (split.followed_by << followed_by_shift)
    | split.position
}

fn class_fits(wanted: SoundClass, found: SoundClass) -> [Bool; class_width] {
  [
    allows(wanted.symbol, found.symbol),
    allows(wanted.letter, found.letter),
    allows(wanted.kind, found.kind),
    allows(wanted.articulation, found.articulation),
    allows(wanted.manner, found.manner),
    allows(wanted.is_obstruent, found.is_obstruent),
    allows(wanted.is_palatalized, found.is_palatalized),
    allows(wanted.is_aspirated, found.is_aspirated),
    allows(wanted.height, found.height),
    allows(wanted.backness, found.backness),
    allows(wanted.is_rounded, found.is_rounded),
    allows(wanted.is_tense, found.is_tense),
    allows(wanted.is_diphthong, found.is_diphthong),
    allows(wanted.is_voiced, found.is_voiced),
    allows(wanted.is_nasal, found.is_nasal),
    allows(wanted.is_rhotic, found.is_rhotic),
    allows(wanted.is_long, found.is_long),
    allows(wanted.is_syllabic, found.is_syllabic),
  ]
}

fn position_fits(wanted: Description, found: Description) -> [Bool; position_width] {
  [
    allows(wanted.stress, found.stress),
    allows(wanted.is_stressed, found.is_stressed),
    allows(wanted.syllable_part, found.syllable_part),
    allows(wanted.starts_syllable, found.starts_syllable),
    allows(wanted.ends_syllable, found.ends_syllable),
    allows(wanted.starts_word, found.starts_word),
    allows(wanted.ends_word, found.ends_word),
  ]
}

fn unmet<n>(fits: [Bool; n]) -> Fields {
  var fields: Fields = 0
  for bit in 0..n { fields |= Fields(Int(not fits[bit])) << bit }
  fields
}

proof fn joining_keeps_order(a: Parts, b: Parts) {
  claim is_within(joined(a), joined(b))
    == (is_within(a.sound, b.sound)
      and is_within(a.preceded_by, b.preceded_by)
      and is_within(a.followed_by, b.followed_by)
      and is_within(a.position, b.position)) by bits
}

proof fn class_bits(a: [Bool; class_width], b: [Bool; class_width]) {
  claim is_within(unmet(a), unmet(b))
    == every bit in 0..class_width { a[bit] or not b[bit] } by bits
}

proof fn position_bits(a: [Bool; position_width], b: [Bool; position_width]) {
  claim is_within(unmet(a), unmet(b))
    == every bit in 0..position_width { a[bit] or not b[bit] } by bits
}

proof fn in_class(wanted: SoundClass, example: SoundClass, place: SoundClass) {
  claim wanted.shared_with(example).fits(place)
    == is_within(unmet(class_fits(wanted, place)), unmet(class_fits(wanted, example)))

  class_bits(class_fits(wanted, place), class_fits(wanted, example))
}
