import server/scenarios
import /src/scenes { open_studio, reply_json, spot, with_server }

data Listed is Json { id: Text }

test "each list can be read a page at a time" with scenarios {
  with_server(() => {
    studio = open_studio("cora")
    students = ["sam", "tia", "uma"].map(name => studio.enroll(name))
    for student in students {
      song = studio.add_piece("Lied", ["ich = ʔɪç"])
      note = studio.add_note("Not ʃ", [spot(song, 1, 3)]).text_at("id")
      expect student.client.post("{student.path}/replies", reply_json(note, "Hm")).status() == 201
    }

    for list in ["/students", "/pieces", "/notes", "/replies"] {
      whole = json.decode<Page<Listed>>(studio.get(list).body)
      first = studio.get("{list}?limit=2")
      rest = json.decode<Page<Listed>>(studio.get("{list}?from={first.text_at("next")}").body)
      expect whole.items.size == 3 and whole.next is none
      expect json.decode<Page<Listed>>(first.body).items == whole.items[..2]
      expect rest.items == whole.items[2..] and rest.next is none
    }
  })
}
