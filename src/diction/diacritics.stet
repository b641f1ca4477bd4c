// The marks that modify a letter of IPA, and the letters that have one built in.

pub const aspirated: Char = 'ʰ'
pub const cedilla: Char = '\u{327}'
pub const dental: Char = '\u{32a}'
pub const long: Char = 'ː'
pub const nasal: Char = '\u{303}'
pub const non_syllabic: Char = '\u{32f}'
pub const palatalized: Char = 'ʲ'
pub const r_coloring: Char = '˞'
pub const syllabic: Char = '\u{329}'
pub const tie_bar: Char = '\u{361}'
pub const velarized: Char = '\u{334}'
pub const voiced: Char = '\u{32c}'
pub const voiceless: Char = '\u{325}'

// Some of those can also go on a letter's other side.
pub const non_syllabic_above: Char = '\u{311}'
pub const syllabic_above: Char = '\u{30d}'
pub const tie_bar_below: Char = '\u{35c}'
pub const voiceless_above: Char = '\u{30a}'

// Combining diacritics, and modifier letters such as ʰ, ʲ and ː.
pub fn is_mark(char: Char) -> Bool {
  char is '\u{2b0}'..='\u{36f}' | '\u{1d2c}'..='\u{1d61}' | '\u{1d9b}'..='\u{1dff}' | 'ⁿ'
}

pub fn is_tone(mark: Char) -> Bool { mark is '˥' | '˦' | '˧' | '˨' | '˩' }

// Sorts a sound's marks, so that the order in which they were typed doesn't matter. But the order
// of tone letters is the tone's shape. The sort is stable, so giving all five the same key keeps
// them in that order. They're adjacent in Unicode, so any of them would do as that key.
pub fn sort(edit marks: [Char]) {
  marks.sort_by(mark => if is_tone(mark) { '˥' } else { mark })
}

// A letter that has a mark built in, and so can also be typed as its base with that mark.
//
// On a tied sound that mark belongs to the whole sound, as any other does, so ɪ˞͡ə is ɪ͡ɚ. But if the
// compound is a letter of its own, it stays on the half where it was typed, so c͡ç isn't ç͡c.
pub table Compound | letter: Char | base: Char | mark: Char | is_own_letter: Bool {
  c_with_cedilla   | 'ç'          | 'c'        | cedilla    | true
  dark_l           | 'ɫ'          | 'l'        | velarized  | false
  r_colored_schwa  | 'ɚ'          | 'ə'        | r_coloring | false
  r_colored_open_e | 'ɝ'          | 'ɜ'        | r_coloring | false
}

// The marks that some letter has built in, once each.
pub const built_in: List<Char> = Set.of(Compound.all.map(compound => compound.mark)).keys()

pub fn as_compound(letter: Char) -> Compound? {
  Compound.all.first_where(compound => compound.letter == letter)
}

pub fn compound_of(base: Char, mark: Char) -> Compound? {
  Compound.all.first_where(compound => compound.base == base and compound.mark == mark)
}
