// What the server does about a version that can't be played with its section's agreed notes.
import json { Json }
import server/scenarios { Reply, TestClient }
import ./scenes { riff_song, sign_up, transcribe, with_server }

const standard = "E2 A2 D3 G3 B3 E4"

data Sent { tick: Int = 0, length: Int = 480, string: Int = 6, fret: Int }
data Bar { number: Int, notes: List<Sent> }
data Version is Json { tuning: Text, measures: List<Bar> }

// Has one list of notes for each measure from `first` on.
fn version(bars: [List<Sent>], first: Int = 1, tuning: Str = standard) -> Text {
  measures = List.filled_by(bars.size, i => Bar { number: first + i, notes: bars[i] })
  json.encode(Version { tuning, measures })
}

fn send(player: TestClient, song: Str, body: Str) -> Reply {
  player.post("{song}/sections/riff/versions", body)
}

// Returns Cy, who has claimed the riff.
fn claimed_by_cy(song: Str) -> TestClient {
  cy = sign_up("cy")
  expect cy.post("{song}/sections/riff/claim", "").status() == 201
  cy
}

fn expect_clash(reply: Reply, measure: Int) {
  expect reply.status() == 409 and reply.text_at("error") == "clashes_with_agreed"
  expect reply.text_at("message").starts_with("measure {measure} ")
}

// It's agreed that a low E rings into the second measure, which is in dispute.
fn ringing_low_e() -> Text {
  song = riff_song(2)
  for (name, fret) in [("ann", 3), ("bo", 2)] {
    bars: List<List<Sent>> = [[Sent { length: 2400, fret: 0 }], [Sent { tick: 480, fret }]]
    _ = transcribe(sign_up(name), song, "riff", version(bars))
  }

  song
}

test "a version that clashes with a ringing note is refused, and can be sent again" with scenarios {
  with_server(() => {
    song = ringing_low_e()
    cy = claimed_by_cy(song)
    expect_clash(send(cy, song, version([[Sent { fret: 3 }]], first: 2)), measure: 2)
    expect cy.get(song).int_at("sections.0.versions") == 2

    mended = send(cy, song, version([[Sent { tick: 480, fret: 3 }]], first: 2))
    expect mended.status() == 201 and mended.text_at("status") == "agreed"
    expect cy.get("{song}/tablature").status() == 200
  })
}

test "a note that another string has doesn't clash" with scenarios {
  with_server(() => {
    (song, cy, di) = (ringing_low_e(), sign_up("cy"), sign_up("di"))
    low_a = version([[Sent { fret: 5 }]], first: 2)
    expect transcribe(cy, song, "riff", low_a) == "disputed"
    expect transcribe(di, song, "riff", low_a) == "agreed"
    expect cy.get("{song}/tablature").json_at("sections.0.measures.1.notes")
      == `[{"tick":0,"length":480,"pitch":"A2","string":5,"fret":0}]`
  })
}

test "a version that rings into an agreed measure can clash there" with scenarios {
  with_server(() => {
    song = riff_song(2)
    for (name, length) in [("ann", 1920), ("bo", 960)] {
      _ = transcribe(sign_up(name), song, "riff", version([
        [Sent { length, fret: 0 }],
        [Sent { fret: 3 }],
      ]))
    }

    expect_clash(
      send(claimed_by_cy(song), song, version([[Sent { length: 2400, fret: 0 }]])),
      measure: 2,
    )
  })
}

test "a claim on a dispute shows the agreed notes" with scenarios {
  with_server(() => {
    (song, cy) = (ringing_low_e(), sign_up("cy"))
    claimed = cy.post("{song}/sections/riff/claim", "")
    expect claimed.json_at("agreed")
      == `[{"measure":1,"tuning":"E2 A2 D3 G3 B3 E4","notes":[{"tick":0,"length":2400,"pitch":"E2","string":6,"fret":0}]}]`
    expect cy.get("/claims").json_at("claims") == "[{claimed.body}]"
  })
}
