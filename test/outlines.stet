// Replaces large outlines on the built server, since only there is a change's CPU time limited.
import json { Json }
import web
import ./built_server {
  Measure, Note, Section, put_outline, request_song, sign_in, standard, start, stop, transcribe,
}

data Progress { name: Text, beats: Int, status: Text }
data Song is Json { sections: List<Progress> }

// Returns a song whose drone has a version from each player, with chords of these lengths.
fn song_with_drone(admin: web.Client, players: [web.Client], lengths: [Int]) -> Text {
  id = request_song(admin)
  put_outline(admin, id, [Section { name: "drone", measures: 64 }])
  for turn, length in lengths {
    notes = List.filled_by(192, i => Note { tick: i / 6 * 60, length, string: 1 + i % 6, fret: 2 })
    measures = List.filled_by(64, i => Measure { number: i + 1, notes })
    transcribe(players[turn], id, "drone", standard, measures)
  }

  id
}

// Gives the song this many short repeats of its drone and one-measure sections, and reshapes those.
fn reshape(admin: web.Client, id: Str, repeats: Int, bars: Int, drone_status: Str) {
  for beats in [4, 3] {
    sections = [Section { name: "drone", measures: 64 }]
      + List.filled_by(bars, i => Section { name: "b{i}", measures: 1, beats })
    put_outline(admin, id, sections, List.filled(repeats, "drone:1"))
  }

  saved = admin.get_json<Song>("/songs/{id}").sections
  if saved.count(section => section.beats == 3) != bars
      or not saved.has(Progress { name: "drone", beats: 4, status: drone_status }) {
    panic("the new outline wasn't saved, or the drone changed")
  }
}

fn main() {
  server = start()
  admin = sign_in("/login", "admin")
  players = List.filled_by(10, i => sign_in("/join", "player-{i}"))

  // A deadlocked drone keeps ten readings of every measure, so no section is larger.
  deadlocked = song_with_drone(admin, players, List.filled_by(10, i => 60 - i))
  agreed = song_with_drone(admin, players, [60, 60])
  for (id, status) in [(deadlocked, "deadlocked"), (agreed, "agreed")] {
    // These share out the 936 measures that a song has room for besides the drone.
    for bars in [0, 1, 50, 200, 468, 736, 936] { reshape(admin, id, 936 - bars, bars, status) }
    reshape(admin, id, 200, 200, status)
  }

  stop(server)
}
