import json
import time
import server/scenarios { Reply, day, wait }
import /src/diction/lyrics { Ordinal, Spot }
import /src/diction/travel { NotedPlace }
import /src/scenes { Student, open_studio, piece_json, read_pages, spot, with_server }
import ./passages/passage { NoteText, PerformanceView }

with scenarios

// A passage as its piece's title, its line and the words that have notes.
fn summary(found: Passage) -> Text {
  "{found.title} {found.line}: {found.places.map(place => place.word).join(" ")}"
}

fn outline(reply: Reply) -> List<Text> { json.decode<Page<Passage>>(reply.body).items.map(summary) }

fn seen_by(student: Student) -> List<Text> {
  outline(student.client.get("{student.path}/passages"))
}

test "a note travels to each student's own pieces, in its own language" {
  with_server(() => {
    studio = open_studio("cora")
    (sam, tia) = (studio.enroll("sam"), studio.enroll("tia"))
    source = studio.add_piece("Source", ["ich Pech = ʔɪç pɛç"])
    note = studio.add_note("Not ʃ", [spot(source, 1, 3)], [spot(source, 2, 3)]).text_at("id")

    tia.learn(source)
    sam.learn(studio.add_piece("Later", ["Ach = ʔax", "mich und dich = mɪç ʔʊnt dɪç"]))
    sam.learn(studio.add_piece("Dutch", ["ich = ʔɪç"], "nl"))
    expect seen_by(sam) == ["Later 2: mich dich"]
    expect seen_by(tia) == ["Source 1: ich"]
    expect outline(studio.coach.get("{sam.path}/passages")) == seen_by(sam)
    expect outline(studio.get("/notes/{note}/passages")) == seen_by(tia) + seen_by(sam)
    expect tia.client.get("{sam.path}/passages").status() == 404

    expect studio.coach.delete("{studio.path}/notes/{note}").status() == 204
    expect seen_by(sam).is_empty()
  })
}

test "each place names its notes, and a passage has just those notes' texts" {
  with_server(() => {
    studio = open_studio("cora")
    sam = studio.enroll("sam")
    source = studio.add_piece("Source", ["ich Pech = ʔɪç pɛç"])
    narrow = studio.add_note("Narrow", [spot(source, 1, 3)]).text_at("id")
    wide = studio.add_note("Wide", [spot(source, 1, 3), spot(source, 2, 3)]).text_at("id")
    expect studio.add_note("Elsewhere", [spot(source, 1, 1)]).status() == 201

    sam.learn(studio.add_piece("Lied", ["dich Blech = dɪç blɛç"]))
    found = json.decode<Page<Passage>>(sam.client.get("{sam.path}/passages").body).items[0]
    expect found.places.map(place => place.notes) == [[narrow, wide], [wide]]
    expect found.notes
      == [NoteText { id: narrow, text: "Narrow" }, NoteText { id: wide, text: "Wide" }]
  })
}

test "a passage has its line, its places and its next performance" {
  with_server(() => {
    studio = open_studio("cora")
    sam = studio.enroll("sam")
    song = studio.add_piece("Lied", ["Ach = ʔax", "und dich! = ʔʊnt dɪç"])
    dich = Spot { piece: song, line: 2, word: 2, sound: 3 }
    note = studio.add_note("Not ʃ", [dich]).text_at("id")
    recital = sam.schedule("2027-03-02T19:00:00Z", [song]).text_at("id")
    starts_at = time.parse("2027-03-02T19:00:00Z") else panic("that's a time")
    expect json.decode<Page<Passage>>(sam.client.get("{sam.path}/passages").body).items == [
      Passage {
        piece: song,
        title: "Lied",
        performance: PerformanceView { id: recital, title: "Recital", starts_at },
        line: 2,
        text: "und dich!",
        ipa: "ʔʊnt dɪç",
        places: [NotedPlace { spot: dich, word: "dich", symbol: "ç", notes: [note] }],
        notes: [NoteText { id: note, text: "Not ʃ" }],
      },
    ]
  })
}

test "a note reaches each of a full repertoire's 200 pieces" {
  with_server(() => {
    studio = open_studio("cora")
    sam = studio.enroll("sam")
    songs = List.filled_by(200, number => studio.add_piece("{number}", ["ich = ʔɪç"]))
    for song in songs { sam.learn(song) }
    note = studio.add_note("Not ʃ", [spot(songs[0], 1, 3)]).text_at("id")
    expected = List.filled_by(200, number => "{number} 1: ich")
    expect outline(sam.client.get("{sam.path}/passages?limit=200")) == expected
    expect outline(studio.get("/notes/{note}/passages?limit=200")) == expected
  })
}

test "the next performance's passages come first, until it has begun" {
  with_server(() => {
    studio = open_studio("cora")
    sam = studio.enroll("sam")
    songs = ["A", "B", "C"].map(title => studio.add_piece(title, ["ich = ʔɪç"]))
    for song in songs { sam.learn(song) }
    expect studio.add_note("Not ʃ", [spot(songs[0], 1, 3)]).status() == 201
    expect sam.schedule("2027-03-20T19:00:00Z", [songs[1]]).status() == 201
    expect sam.schedule("2027-03-02T19:00:00Z", [songs[2]]).status() == 201
    expect seen_by(sam) == ["C 1: ich", "B 1: ich", "A 1: ich"]
    wait(day * 2)
    expect seen_by(sam) == ["B 1: ich", "A 1: ich", "C 1: ich"]
  })
}

test "pages of any size have each passage once" {
  with_server(() => {
    studio = open_studio("cora")
    sam = studio.enroll("sam")
    songs =
      ["A", "B"].map(title => studio.add_piece(title, ["ich = ʔɪç", "dich = dɪç", "du = duː"]))
    for song in songs { sam.learn(song) }
    expect studio.add_note("Not ʃ", [spot(songs[0], 1, 3)]).status() == 201
    whole: List<Text> = ["A 1: ich", "A 2: dich", "B 1: ich", "B 2: dich"]
    for limit in 1..=5 {
      pages = read_pages<Passage>(sam.client, "{sam.path}/passages", limit)
      expect pages.map(page => page.map(summary)) == whole.chunks(limit).map(page => copy page)
    }

    second_page = sam.client.get("{sam.path}/passages?limit=1").text_at("next")
    (in_first_song, _) = second_page.cut_last('.')
    for cursor in ["gone.1", "{in_first_song}.0", in_first_song, songs[0]] {
      expect sam.client.get("{sam.path}/passages?from={cursor}").text_at("error") == "bad_cursor"
    }

    // A caller can send a line that's past the piece's end.
    expect outline(sam.client.get("{sam.path}/passages?from={in_first_song}.9"))
      == ["B 1: ich", "B 2: dich"]
  })
}

test "a page that ends early for its work loses no passage" {
  with_server(() => {
    studio = open_studio("cora")
    sam = studio.enroll("sam")

    // Showing 40 notes at each of this line's 250 sounds is all the work that a page may do.
    heavy = "ai = {"ai".repeat(125)}"
    (light, unnoted) = ("ai = ai", "m = m")
    first = studio.add_piece("A", [heavy, light, heavy, unnoted, light, heavy])
    for song in [first, studio.add_piece("B", [light, heavy, unnoted])] { sam.learn(song) }
    examples = [1, 2, 250].map(sound => spot(first, 1, Ordinal(sound)))
    for _ in 0..40 { expect studio.add_note("Legato", examples).status() == 201 }

    pages = read_pages<Passage>(sam.client, "{sam.path}/passages")
      .map(page => page.map(found => "{found.title}{found.line}").join(" "))
    expect pages == ["A1", "A2 A3", "A5 A6", "B1 B2", ""]
  })
}

test "a student is told to start again if a performance begins between two pages" {
  with_server(() => {
    studio = open_studio("cora")
    sam = studio.enroll("sam")
    songs = ["A", "B"].map(title => studio.add_piece(title, ["ich = ʔɪç", "dich = dɪç"]))
    expect studio.add_note("Not ʃ", [spot(songs[0], 1, 3)]).status() == 201
    expect sam.schedule("2027-03-01T19:00:00Z", [songs[0]]).status() == 201
    expect sam.schedule("2027-03-20T19:00:00Z", [songs[1]]).status() == 201
    cursor = sam.client.get("{sam.path}/passages?limit=1").text_at("next")

    // A is now last, so going on from its second line would leave out all of B.
    wait(day)
    expect sam.client.get("{sam.path}/passages?from={cursor}").text_at("error") == "bad_cursor"
  })
}

// Every order of some or all of three pieces.
const orders = "A B C AB AC BA BC CA CB ABC ACB BAC BCA CAB CBA"

test "however the order changes, pages add up to the whole list or say to start again" {
  with_server(() => {
    studio = open_studio("cora")
    sam = studio.enroll("sam")
    songs = ["A", "B", "C"].map(title => studio.add_piece(title, ["ich = ʔɪç", "dich = dɪç"]))
    expect studio.add_note("Not ʃ", [spot(songs[0], 1, 3)]).status() == 201
    for song in songs { sam.learn(song) }
    first_pages = [1, 2, 3, 4, 5].map(limit => sam.client.get("{sam.path}/passages?limit={limit}"))

    for order in orders.words() {
      for song in songs { _ = sam.client.delete("{sam.path}/pieces/{song}") }
      for title in order.bytes { sam.learn(songs[Int(title - 'A')]) }
      whole = seen_by(sam)
      for first in first_pages {
        rest = sam.client.get("{sam.path}/passages?from={first.text_at("next")}")
        if rest.status() == 200 {
          expect outline(first) + outline(rest) == whole
        } else {
          reached = "ABC"[..outline(first).size / 2 + 1]
          expect rest.text_at("error") == "bad_cursor" and not order.starts_with(reached)
        }
      }
    }
  })
}

test "a student is told to start again if a line is removed between two pages" {
  with_server(() => {
    studio = open_studio("cora")
    sam = studio.enroll("sam")
    source = studio.add_piece("A", ["ich = ʔɪç"])
    note = studio.add_note("Not ʃ", [spot(source, 1, 3)]).text_at("id")
    lines = ["ich = ʔɪç", "dich = dɪç", "mich = mɪç"]
    song = studio.add_piece("B", lines)
    sam.learn(song)
    first = sam.client.get("{sam.path}/passages?limit=1")
    expect outline(first) == ["B 1: ich"]
    sams_next = "{sam.path}/passages?from={first.text_at("next")}"
    coachs_cursor = studio.get("/notes/{note}/passages?limit=2").text_at("next")

    expect studio.revise_piece(song, piece_json("C", lines)).status() == 200
    expect outline(sam.client.get(sams_next)) == ["C 2: dich", "C 3: mich"]

    expect studio.revise_piece(song, piece_json("C", lines[1..])).status() == 200
    for refused in [
      sam.client.get(sams_next),
      studio.get("/notes/{note}/passages?from={coachs_cursor}"),
    ] {
      expect refused.status() == 400 and refused.text_at("error") == "bad_cursor"
    }

    expect seen_by(sam) == ["C 1: dich", "C 2: mich"]
  })
}

// Some of these differ only in their text or their IPA, and the last two have no note.
const verse_lines = ["ich = ʔɪç", "Ich! = ʔɪç", "ich = dɪç", "dich = dɪç", "ich = ʔax", "ach = ʔax"]
type VerseLine = Int where 0 <= it < 6
type Verse = List<VerseLine> where 1 <= it.size <= 4

fn verse_json(title: Str, verse: [VerseLine], language: Str = "de") -> Text {
  piece_json(title, verse.map(line => verse_lines[line]), language)
}

fn untitled(reply: Reply) -> List<Passage> {
  json.decode<Page<Passage>>(reply.body).items.map(found => Passage { ..found, title: "" })
}

test "however a song is revised, a cursor loses nothing or says to start again" (
  verse: Verse,
  other_verse: Verse,
  is_coach: Bool,
) {
  with_server(() => {
    studio = open_studio("cora")
    sam = studio.enroll("sam")
    songs = [
      studio.add_piece("Before", ["ich = ʔɪç", "dich = dɪç"]),
      studio.post("/pieces", verse_json("Lied", verse)).text_at("id"),
      studio.add_piece("After", ["ich = ʔɪç", "dich = dɪç"]),
    ]
    for song in songs { sam.learn(song) }
    note = studio.add_note("Not ʃ", [spot(songs[0], 1, 3)]).text_at("id")
    (reader, list) = if is_coach {
      (studio.coach, "{studio.path}/notes/{note}/passages")
    } else {
      (sam.client, "{sam.path}/passages")
    }

    whole = untitled(reader.get(list))
    cursors = List.filled_by(whole.size - 1, index => {
      reader.get("{list}?limit={index + 1}").text_at("next")
    })

    for (revised, language) in [(other_verse, "de"), (verse, "nl"), (verse, "de")] {
      body = verse_json("Retitled", revised, language)
      expect studio.revise_piece(songs[1], body).status() == 200
      has_changed = revised != verse or language != "de"
      for index, cursor in cursors {
        (seen, unseen) = (whole[..index + 1], whole[index + 1..])
        rest = reader.get("{list}?from={cursor}")
        if unseen[0].piece == songs[2] {
          expect untitled(rest) == unseen
        } else if unseen[0].piece == songs[1] and has_changed {
          expect rest.status() == 400 and rest.text_at("error") == "bad_cursor"
        } else {
          expect seen + untitled(rest) == untitled(reader.get(list))
        }
      }
    }
  })
}

test "a page doesn't send long notes again for each of 50 lines" {
  with_server(() => {
    studio = open_studio("cora")
    sam = studio.enroll("sam")
    song = studio.add_piece("Lied", List.filled(50, "ich = ʔɪç"[..]))
    sam.learn(song)
    for _ in 0..20 {
      expect studio.add_note("語".repeat(2_000), [spot(song, 1, 3)]).status() == 201
    }

    expect sam.client.get("{sam.path}/passages").body.size < 1_200_000
  })
}

test "a search through long lines with few sounds ends its page early" {
  with_server(() => {
    studio = open_studio("cora")
    note = studio.add_note("Round", [spot(studio.add_piece("O", ["o = o"]), 1, 1)]).text_at("id")
    line = "{"! ".repeat(100)}a = a"
    for _ in 0..6 { _ = studio.add_piece("Ah", List.filled(500, line[..])) }
    expect studio.get("/notes/{note}/passages").json_at("next") != "null"
  })
}

test "whatever makes passages large, a page has under 1 MB before its last one" {
  // JSON takes six bytes for this character.
  (short, long) = ("a".repeat(1), "\u{1}".repeat(300))
  (word, text) = (each(short, long), each(short, long).repeat(6))
  (sound_count, note_count) = (each(3, 80), each(1, 10))
  with_server(() => {
    studio = open_studio("cora")
    sam = studio.enroll("sam")
    line = "{word} = {"a".repeat(sound_count)}"
    song = studio.add_piece("Lied", List.filled(60, line[..]))
    sam.learn(song)
    examples = [1, 2, sound_count].map(sound => spot(song, 1, Ordinal(sound)))
    for _ in 0..note_count { expect studio.add_note(text, examples).status() == 201 }

    page = json.decode<Page<Passage>>(sam.client.get("{sam.path}/passages?limit=200").body)
    expect page.items[..page.items.size - 1].sum(found => json.encode(found).size) < 1_000_000
    expect (page.next is none) == (page.items.size == 60)
  })
}

test "a note reaches the same sound in either of its IPA spellings" {
  with_server(() => {
    studio = open_studio("cora")
    for (first, second) in [
      ("ŋ\u{329}", "ŋ\u{30d}"),
      ("y\u{32f}", "y\u{311}"),
      ("ɡ\u{325}", "ɡ\u{30a}"),
      ("t͡sʲ", "tʲ͡sʲ"),
      ("ɚ", "ə˞"),
    ] {
      (one, two) = ("one = {first}", "two = {second}")
      song = studio.add_piece("Lied", [one, two])
      note = studio.add_note("Hm", [spot(song, 1, 1)]).text_at("id")
      expect outline(studio.get("/notes/{note}/passages")) == ["Lied 1: one", "Lied 2: two"]
    }
  })
}
