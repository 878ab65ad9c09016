// What the server does with the names of pitches.
import server/scenarios { TestClient }
import ./bodies { riff }
import ./scenes { agreed_riff, page, riff_song, sign_up, tablature, transcribe, with_server }

// Cy claims a dispute. Returns where he sends his version, and the first reading as it's shown.
fn claim_dispute(cy: TestClient) -> (Text, Text) {
  song = riff_song(1)
  _ = transcribe(sign_up("ann"), song, "riff", riff("3:7b9 8"))
  _ = transcribe(sign_up("bo"), song, "riff", riff("3:7b9 5"))
  claimed = cy.post("{song}/sections/riff/claim", "")
  (tuning, notes) = (claimed.json_at("disputed.0.tuning"), claimed.json_at("disputed.0.notes"))
  expect notes.contains(`"pitch":"D4"`) and notes.contains(`"pitch":"D#4"`)
  version = "\{\"tuning\":{tuning},\"measures\":[\{\"number\":1,\"notes\":{notes}}]}"
  ("{song}/sections/riff/versions", version)
}

test "a disputed reading can be sent back as it's shown, or with a flat" with scenarios {
  spelling = each("D#4", "Eb4")
  with_server(() => {
    cy = sign_up("cy")
    (path, version) = claim_dispute(cy)
    sent = cy.post(path, version.replace("D#4", spelling))
    expect sent.status() == 201 and sent.text_at("status") == "agreed"
  })
}

test "a pitch that the string and fret don't sound is refused, and keeps its claim" with scenarios {
  with_server(() => {
    cy = sign_up("cy")
    (path, version) = claim_dispute(cy)
    for pitch in ["E4", "D3", "H4", "d4", "D4 ", ""] {
      refused = cy.post(path, version.replace(`"D4"`, "\"{pitch}\""))
      expect refused.status() == 400 and refused.text_at("message").starts_with("measure 1 ")
    }

    expect cy.post(path, version).status() == 201
  })
}

test "a tuning that's sent with flats is served with sharps" with scenarios {
  with_server(() => {
    song = agreed_riff(riff("6:0", "Eb2 Ab2 Db3 Gb3 Bb3 Eb4"))
    tab = tablature(song)
    expect tab.text_at("tuning") == "D#2 G#2 C#3 F#3 A#3 D#4"
    expect tab.text_at("sections.0.measures.0.notes.0.pitch") == "D#2"
    expect page(song).lines().last_where(line => line.contains("|"))?.starts_with("D#2|-0-") == true
  })
}
