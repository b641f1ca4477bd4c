import tasks
import server/scenarios
import /src/scenes { open_studio, with_server }

with scenarios

const april = "2027-04-01T19:30:00+02:00"

test "a student and the coach manage a repertoire, and other students can't" {
  with_server(() => {
    studio = open_studio("cora")
    (sam, tia) = (studio.enroll("sam"), studio.enroll("tia"))
    song = studio.add_piece("Lied", ["ich = ʔɪç"])
    recital = "{sam.path}/performances/{sam.schedule(april, [song]).text_at("id")}"
    expect studio.coach.get(sam.path).text_at("pieces.0") == song
    expect sam.schedule(april, ["unknown"]).text_at("error") == "no_such_piece"

    expect tia.client.get(sam.path).status() == 404
    for path in [recital, "{sam.path}/pieces/{song}"] {
      expect tia.client.delete(path).status() == 404
      expect studio.coach.delete(path).status() == 204
      expect sam.client.delete(path).status() == 404
    }
  })
}

test "a deleted piece is on no program, even if it's being scheduled at that moment" {
  with_server(() => {
    studio = open_studio("cora")
    (sam, song) = (studio.enroll("sam"), studio.add_piece("Lied", ["ich = ʔɪç"]))
    replies = simulate(only: [], () => tasks.map_index(2, i => {
      if i == 0 {
        sam.schedule(april, [song])
      } else {
        studio.coach.delete("{studio.path}/pieces/{song}")
      }
    }))

    expect replies[1].status() == 204
    expect not sam.client.get(sam.path).contains(song)
  })
}

test "a student can have 200 pieces and 50 performances of 50 pieces" {
  with_server(() => {
    studio = open_studio("cora")
    sam = studio.enroll("sam")
    songs = List.filled_by(201, _ => studio.add_piece("Lied", ["ich = ʔɪç"]))
    expect sam.schedule(april, songs[..51]).status() == 400
    for program in songs[..200].chunks(50) { expect sam.schedule(april, program).status() == 201 }
    expect sam.schedule(april, songs[200..]).text_at("error") == "too_many"
    for _ in 4..50 { expect sam.schedule(april, songs[..1]).status() == 201 }
    expect sam.schedule(april, songs[..1]).text_at("error") == "too_many"
  })
}
