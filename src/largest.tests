// Sends each route that takes JSON the largest body that the limits in README.md allow, indented.
import json
import server/scenarios
import ./bodies { Measure, Note, Section, outline_of, version_of }
import ./scenes { log_in, outlined_song, with_server }
import ./tuning { pitch_name }

// Each section is played once, and has 32 beats.
fn largest_outline(names: [Text], measures: Int, beat_unit: Int) -> Text {
  sections = names.map(name => Section { name, measures, beats: 32, beat_unit })
  json.pretty(outline_of(sections, names.join(" ")))
}

test "the longest title and artist are accepted" with scenarios {
  with_server(() => {
    guitars = `\ud83c\udfb8`.repeat(200)
    song = "\{\"title\": \"{guitars}\", \"artist\": \"{guitars}\"}"
    expect log_in("admin").post("/songs", song).status() == 201
  })
}

test "the largest outline is accepted" with scenarios {
  with_server(() => {
    body = largest_outline(List.filled_by(1_000, i => i.zero_pad(40)), measures: 1, beat_unit: 32)
    expect log_in("admin").put("{outlined_song()}/outline", body).status() == 200
  })
}

test "the largest version is accepted" with scenarios {
  with_server(() => {
    song = outlined_song(largest_outline(["solo"], measures: 64, beat_unit: 1))
    open = [64, 59, 55, 50, 45, 40, 35, 30]
    notes = List.filled_by(192, i => Note {
      tick: 10_000 + i / 8 * 2_000,
      length: 2_000,
      pitch: pitch_name(open[i % 8] + 23 + i / 8 % 2),
      string: 1 + i % 8,
      fret: 23 + i / 8 % 2,
      bend: 4,
      link: if i < 8 { none } else if i / 8 % 2 == 1 { "hammer" } else { "slide" },
    })

    measures = List.filled_by(64, i => Measure { number: i + 1, notes })
    version = json.pretty(version_of(measures, "F#1 B1 E2 A2 D3 G3 B3 E4"))
    admin = log_in("admin")
    expect admin.post("{song}/sections/solo/claim", "").status() == 201
    expect admin.post("{song}/sections/solo/versions", version).status() == 201
  })
}
