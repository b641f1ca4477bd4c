// Where a note travels to, which follows from the places that the coach has marked.
import bytes { Bytes }
import ./descriptions { Description, fits_all, is_narrowest, narrowest }
import ./lyrics { Place }

pub data Marks { examples: List<Place>, exceptions: List<Place> } where not examples.is_empty()

pub fn Marks.language(self) -> Str { @examples[0].language }
pub fn Marks.places(self) -> List<Place> { @examples + @exceptions }

// Marks that agree with each other, and the description that was found for them.
pub type Reach { pub readonly marks: Marks, pub readonly description: Description }
  claim every example in @marks.examples { example.language == @marks.examples[0].language }
  claim every example in @marks.examples { @description.fits(example.description) }
  claim every exception in @marks.exceptions { not @description.fits(exception.description) }

pub Reach is Bytes

// No description fits all of these examples without fitting the exception too.
pub data Clash { exception: Place, examples: List<Place> }

pub type Outcome = found(Reach) | other_language(Place) | clashes(List<Clash>)

// A new note is in its first example's language, and a revised one stays in its own.
pub fn find(marks: Marks, kept_language: Str? = none) -> Outcome {
  claim (result is :other_language(_))
    == has_other_language(marks, kept_language else marks.examples[0].language)
  claim if result is :found(reach) {
    reach.marks == marks and is_narrowest(reach.description, described(marks.examples))
  }

  // Each clash is real, and every exception that can't be kept out is named in one.
  claim if result is :clashes(clashes) {
    not clashes.is_empty() and every clash in clashes { is_real(clash, marks) }
  }

  claim if result is :clashes(clashes) {
    every exception in marks.exceptions {
      if is_unavoidable(exception, marks.examples) {
        any clash in clashes { clash.exception == exception }
      }
    }
  }

  language = kept_language else marks.language()
  for place in marks.places() {
    if place.language != language { return :other_language(place) }
  }

  // If the narrowest description fits an exception then they all do, so no other is worth trying.
  description = narrowest(described(marks.examples))
  caught = marks.exceptions.filter(exception => description.fits(exception.description))
  if caught.is_empty() { return :found(Reach { marks, description }) }
  :clashes(caught.map(exception => Clash {
    exception,
    examples: culprits(exception, marks.examples),
  }))
}

// Leaves out each example that the clash doesn't depend on.
fn culprits(exception: Place, examples: [Place]) -> List<Place> {
  proved require not examples.is_empty() and is_unavoidable(exception, examples)
  claim not result.is_empty() and is_unavoidable(exception, result)
  claim every example in result { examples.has(example) }

  var needed = copy examples
  for at in reverse 0..examples.size {
    others = needed[..at] + needed[at + 1..]
    if not others.is_empty() and narrowest(described(others)).fits(exception.description) {
      needed = others
    }
  }

  needed
}

fn described(places: [Place]) -> List<Description> { places.map(place => place.description) }

spec fn has_other_language(marks: Marks, language: Str) -> Bool {
  any place in marks.examples + marks.exceptions { place.language != language }
}

spec fn is_unavoidable(exception: Place, examples: [Place]) -> Bool {
  every description: Description {
    if fits_all(description, examples.map(example => example.description)) {
      description.fits(exception.description)
    }
  }
}

spec fn is_real(clash: Clash, marks: Marks) -> Bool {
  marks.exceptions.has(clash.exception)
    and is_unavoidable(clash.exception, clash.examples)
    and every example in clash.examples { marks.examples.has(example) }
}

pub fn Reach.includes(self, place: Place) -> Bool {
  claim if result {
    every exception in @marks.exceptions { exception.spot != place.spot }
  }

  claim if result {
    every example in @marks.examples { example.language == place.language }
  }

  // Nor does a note appear where an exception's word comes again, as in a refrain.
  claim if result {
    every exception in @marks.exceptions { exception.description != place.description }
  }

  // Everywhere else in its language, the description decides.
  spec is_unmarked = every exception in @marks.exceptions { exception.spot != place.spot }
  claim if is_unmarked and place.language == @marks.examples[0].language {
    result == @description.fits(place.description)
  }

  // The description already leaves the exceptions out. Testing their spots too keeps them out if
  // a later release describes their sounds differently.
  place.language == @marks.language()
    and @description.fits(place.description)
    and not @marks.exceptions.any(exception => exception.spot == place.spot)
}
