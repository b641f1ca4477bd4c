// The letters of the International Phonetic Alphabet, and how each one is made.

pub type Articulation =
  | bilabial
  | labiodental
  | dental
  | alveolar
  | postalveolar
  | retroflex
  | palatal
  | velar
  | uvular
  | pharyngeal
  | glottal

pub table Manner | is_obstruent: Bool {
  plosive        | true
  implosive      | true
  click          | true
  affricate      | true
  fricative      | true
  nasal          | false
  trill          | false
  tap            | false
  lateral        | false
  approximant    | false
}

// The chart's seven heights are grouped in three, so that i and ɪ have a height in common.
pub type Height = close | mid | open
pub type Backness = front | central | back

pub type Letter = vowel(Height, Backness) | consonant(Articulation, Manner)

const vowels: List<(Text, Height, Backness)> = [
  ("iyɪʏ", :close, :front),
  ("ɨʉ", :close, :central),
  ("ɯuʊ", :close, :back),
  ("eøɛœ", :mid, :front),
  ("ɘɵəɚɜɝɞ", :mid, :central),
  ("ɤoʌɔ", :mid, :back),
  ("æaɶ", :open, :front),
  ("ɐ", :open, :central),
  ("ɑɒ", :open, :back),
]

const articulations: List<(Text, Articulation)> = [
  ("pbmʙɸβɓʘ", :bilabial),
  ("ɱⱱfvʋ", :labiodental),
  ("θðǀ", :dental),
  ("tdnrɾɺszɬɮɹlɫɗǁ", :alveolar),
  ("ʃʒɧǃ", :postalveolar),
  ("ʈɖɳɽʂʐɻɭ", :retroflex),
  ("cɟɲçʝɕʑjɥʎʄǂ", :palatal),
  ("kɡŋxɣɰwʍʟɠ", :velar),
  ("qɢɴʀχʁʛ", :uvular),
  ("ħʕʜʢʡ", :pharyngeal),
  ("ʔhɦ", :glottal),
]

const manners: List<(Text, Manner)> = [
  ("pbtdʈɖcɟkɡqɢʡʔ", :plosive),
  ("ɓɗʄɠʛ", :implosive),
  ("ʘǀǃǂǁ", :click),
  ("ɸβfvθðszɬɮʃʒɧʂʐçʝɕʑxɣʍχʁħʕʜʢhɦ", :fricative),
  ("mɱnɳɲŋɴ", :nasal),
  ("ʙrʀ", :trill),
  ("ⱱɾɺɽ", :tap),
  ("lɫɭʎʟ", :lateral),
  ("ʋɹɻjɥɰw", :approximant),
]

const letters: Map<Char, Letter> = build_letters()

fn build_letters() -> Map<Char, Letter> {
  var found = Map<Char, Letter>()
  for (row, height, backness) in vowels {
    for char in row.chars { found[char] = :vowel(height, backness) }
  }

  for (column, articulation) in articulations {
    for char in column.chars {
      (_, manner) = manners.first_where(((row, _)) => row.char_list().has(char))
        else panic("every consonant has a manner")
      found[char] = :consonant(articulation, manner)
    }
  }

  found
}

pub fn letter(char: Char) -> Letter? { letters.get(char) }

pub const voiceless: Set<Char> = Set.of("ptʈckqʡʔʘǀǃǂǁɸfθsɬʃɧʂçɕxʍχħʜh".char_list())
pub const rhotic: Set<Char> = Set.of("rɾɺɹɽɻʀʁ".char_list())
pub const rounded: Set<Char> = Set.of("yʏʉuʊøœɵɞoɔɶɒ".char_list())

// Singers call these the closed vowels.
pub const tense: Set<Char> = Set.of("iyɨʉɯueøɘɵɤo".char_list())
