// Runs the built server with the largest library, on a real disk.
import json { Json }
import random
import settings
import web
import ./steps { Created, Line, Spot, join, start, stop }

data Suggestion { spot: Spot, gains: Int }
data Suggestions is Json { reached: Int, items: List<Suggestion> }

// A random letter with random marks, so that hardly any two places are alike.
fn varied_sound(edit rng: random.Rng, letters: Str) -> Text {
  choices = letters.char_list()
  var sound = "{choices[rng.below(choices.size)]}"
  for mark in "ʲʰː˞\u{303}\u{325}".chars {
    if rng.below(2) == 0 { sound.push_char(mark) }
  }

  sound
}

// Adds pieces of 5,000 sounds each.
fn add_varied_pieces(coach: web.Client, studio: Str, count: Int) {
  var rng = random.new(count)
  for _ in 0..count {
    lines = List.filled_by(250, _ => {
      syllables = List.filled_by(10, _ => {
        stress = [".", "ˈ", "ˌ"][rng.below(3)]
        "{stress}{varied_sound(edit rng, "ptkdɡfsʃçmnlʁj")}{varied_sound(edit rng, "aeiouɛɔɪyə")}"
      })

      Line { text: "la", ipa: syllables.join("").trim_prefix(".") }
    })

    piece = json.object().put("title", "Etude").put("language", "de").put("lines", lines).finish()
    _ = coach.post_json<Created>("/studios/{studio}/pieces", piece)
  }
}

// Takes the best suggestion for a new note, checks its gains, and returns how long it took to find.
fn check_suggestions(coach: web.Client, studio: Str, examples: [Spot]) -> Duration {
  note = json.object().put("text", "Hm").put("spot", examples[0]).put("examples", examples[1..])
  id = coach.post_json<Created>("/studios/{studio}/notes", note.finish()).id
  asked_at = Clock.monotonic()
  before = coach.get_json<Suggestions>("/studios/{studio}/notes/{id}/suggestions?limit=200")
  waited = Clock.monotonic() - asked_at
  if before.items.size != 200 { panic("suggestions are missing") }

  chosen = before.items[..1].map(best => best.spot)
  revision = json.object().put("add_examples", chosen).finish()
  _ = coach.request("/studios/{studio}/notes/{id}", web.Request {
    method: "PATCH",
    body: :json(revision),
  })

  reached = coach.get_json<Suggestions>("/studios/{studio}/notes/{id}/suggestions").reached
  if reached != before.reached + before.items[0].gains { panic("the gains aren't exact") }
  waited
}

fn check_largest_library(coach: web.Client) {
  studio = coach.post_json<Created>("/studios", json.object().put("name", "Etudes").finish()).id
  lines: List<Line> = [Line { text: "stk sak", ipa: "stk sak" }]
  first = json.object().put("title", "Marked").put("language", "de").put("lines", lines).finish()
  piece = coach.post_json<Created>("/studios/{studio}/pieces", first).id

  // The most candidates, for which the limit allows for a much slower machine.
  add_varied_pieces(coach, studio, 200)
  (t, a) = (Spot { piece, word: 1, sound: 2 }, Spot { piece, word: 2, sound: 2 })
  if check_suggestions(coach, studio, [t, a]) > 15s { panic("suggestions are too slow") }

  // The most kinds of misfit, which take the most memory.
  add_varied_pieces(coach, studio, 799)
  _ = check_suggestions(coach, studio, [t])
}

fn main() {
  url = settings.url("URL") else panic("URL isn't set")
  server = start()
  check_largest_library(web.Client { ..join(url, "dana"), timeout: 2m })
  stop(server)
}
