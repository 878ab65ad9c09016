// Helpers for the tests that run the real server on a simulated network, disk and clock.
import json
import server/scenarios { Reply, TestClient, anonymous, as_user }
import ./main
import ./named_tunings { standard }

pub fn with_server(scene: fn()) {
  scenarios.run(
    main.main,
    settings: ["ADMIN_NAME=admin", "ADMIN_PASSWORD=admin plays guitar"],
    scene,
  )
}

pub fn sign_up(name: Str) -> TestClient {
  as_user(name)
    .with_login(anonymous().post("/join", "name={name}&password={name}+plays+guitar", :form))
}

pub fn log_in(name: Str) -> TestClient {
  as_user(name)
    .with_login(anonymous().post("/login", "name={name}&password={name}+plays+guitar", :form))
}

pub const greensleeves = `{"title":"Greensleeves","artist":"Traditional"}`

pub const verse_and_chorus = `{"sections":[{"name":"verse","measures":2,"beat_unit":4},{"name":"chorus","measures":1,"beats":3}],"order":["verse","chorus","verse"]}`

// Has the admin request and outline a song, and returns its path.
pub fn outlined_song(outline: Str = verse_and_chorus) -> Text {
  admin = log_in("admin")
  song = "/songs/{admin.post("/songs", greensleeves).text_at("id")}"
  expect admin.put("{song}/outline", outline).status() == 200
  song
}

// A version with a quarter note, given as (string, fret), in each measure from `first` on.
pub fn melody(notes: [(Int, Int)], tuning: Str = standard, first: Int = 1) -> Text {
  measures = List.filled_by(notes.size, i => {
    note = json.object()
      .put("tick", 0)
      .put("string", notes[i].0)
      .put("fret", notes[i].1)
      .put("length", 480)
      .finish()
    "\{\"number\":{first + i},\"notes\":[{note}]}"
  })

  "\{\"tuning\":\"{tuning}\",\"measures\":[{measures.join(",")}]}"
}

// Claims a section and submits a version of it. Returns the section's new status.
pub fn transcribe(player: TestClient, song: Str, section: Str, version: Str) -> Text {
  expect player.post("{song}/sections/{section}/claim", "").status() == 201
  player.post("{song}/sections/{section}/versions", version).text_at("status")
}

// A version whose measures are each filled by a chord, given from string 6 down, as in "x 3 2 0 x
// x".
pub fn chords(shapes: [Str], tuning: Str = standard, first: Int = 1) -> Text {
  measures = List.filled_by(shapes.size, i => {
    var notes = List<Text>()
    for at, fret in shapes[i].words().list() {
      if fret == "x" { continue }
      notes.push("\{\"tick\":0,\"length\":1920,\"string\":{6 - at},\"fret\":{fret}}")
    }

    "\{\"number\":{first + i},\"notes\":[{notes.join(",")}]}"
  })

  "\{\"tuning\":\"{tuning}\",\"measures\":[{measures.join(",")}]}"
}

// Reads a section of a tablature whose measures have one chord each, in the form that `chords`
// takes.
pub fn served_chords(tab: Reply, section: Int) -> List<Text> {
  List.filled_by(tab.int_at("sections.{section}.measures.size"), index => {
    notes = "sections.{section}.measures.{index}.notes"
    var frets: List<Text> = List.filled(6, "x")
    for i in 0..tab.int_at("{notes}.size") {
      frets[6 - tab.int_at("{notes}.{i}.string")] = "{tab.int_at("{notes}.{i}.fret")}"
    }

    frets.join(" ")
  })
}

// Outlines a song that has just a riff, and returns its path.
pub fn riff_song(measures: Int) -> Text {
  outlined_song(
    "\{\"sections\":[\{\"name\":\"riff\",\"measures\":{measures}}],\"order\":[\"riff\"]}"
  )
}
