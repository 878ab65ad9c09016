// Helpers for the tests that run the real server on a simulated network, disk and clock.
import json { Json }
import server/scenarios { Reply, TestClient, anonymous, as_user }
import ./bodies { measures_in, outline, riff, verse_and_chorus }
import ./main

pub fn with_server(scene: fn()) {
  scenarios.run(
    main.main,
    settings: ["ADMIN_NAME=admin", "ADMIN_PASSWORD=admin plays guitar"],
    scene,
  )
}

pub fn sign_up(name: Str) -> TestClient {
  as_user(name)
    .with_login(anonymous().post("/join", "name={name}&password={name}+plays+guitar", :form))
}

pub fn log_in(name: Str) -> TestClient {
  as_user(name)
    .with_login(anonymous().post("/login", "name={name}&password={name}+plays+guitar", :form))
}

pub const greensleeves = `{"title":"Greensleeves","artist":"Traditional"}`

// Has the admin request and outline a song, and returns its path.
pub fn outlined_song(body: Str = verse_and_chorus()) -> Text {
  admin = log_in("admin")
  song = "/songs/{admin.post("/songs", greensleeves).text_at("id")}"
  expect admin.put("{song}/outline", body).status() == 200
  song
}

// Outlines a song that has just a riff, and returns its path.
pub fn riff_song(measures: Int, order: Str = "riff") -> Text {
  outlined_song(outline([("riff", measures)], order))
}

// Claims a section and submits a version of it. Returns the section's new status.
pub fn transcribe(player: TestClient, song: Str, section: Str, version: Str) -> Text {
  expect player.post("{song}/sections/{section}/claim", "").status() == 201
  player.post("{song}/sections/{section}/versions", version).text_at("status")
}

// Has Ann and then Bo agree on a song that has just a riff, and returns its path. Bo sends Ann's
// version unless he's given his own.
pub fn agreed_riff(by_ann: Str, by_bo: Str? = none, order: Str = "riff") -> Text {
  song = riff_song(measures_in(by_ann).size, order)
  _ = transcribe(sign_up("ann"), song, "riff", by_ann)
  expect transcribe(sign_up("bo"), song, "riff", by_bo else by_ann) == "agreed"
  song
}

pub fn tablature(song: Str, tuning: Str = "") -> Reply {
  log_in("admin").get("{song}/tablature?tuning={tuning.percent_encode()}")
}

pub fn page(song: Str, tuning: Str = "") -> Text {
  log_in("admin").get("{song}/tablature.txt?tuning={tuning.percent_encode()}").body
}

data Section { measures: List<bodies.Measure> }
data Tablature is Json { sections: List<Section> }

// Whether a section of this tablature has just these notes, which are written as for `riff`.
pub fn serves(tab: Reply, text: Str, section: Int = 0) -> Bool {
  served = json.decode<Tablature>(tab.body).sections[section].measures
  as_fingered(served) == as_fingered(measures_in(riff(text)))
}

fn as_fingered(measures: [bodies.Measure]) -> List<List<bodies.Note>> {
  measures.map(measure => {
    notes = measure.notes.map(note => bodies.Note { ..note, pitch: none })
    notes.sorted_by(note => (note.tick, note.string))
  })
}

// Reads a section of a tablature whose measures have one chord each, in the form that `chords`
// takes.
pub fn served_chords(tab: Reply, section: Int) -> List<Text> {
  List.filled_by(tab.int_at("sections.{section}.measures.size"), index => {
    notes = "sections.{section}.measures.{index}.notes"
    var frets: List<Text> = List.filled(6, "x")
    for i in 0..tab.int_at("{notes}.size") {
      frets[6 - tab.int_at("{notes}.{i}.string")] = "{tab.int_at("{notes}.{i}.fret")}"
    }

    frets.join(" ")
  })
}
