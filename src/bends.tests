// What the server does with bent notes.
import server/scenarios
import ./bodies { riff }
import ./named_tunings { capo_1 }
import ./scenes {
  agreed_riff, page, riff_song, serves, sign_up, tablature, transcribe, with_server,
}

test "a bend is disputed until another player hears the same one" with scenarios {
  with_server(() => {
    (song, cy) = (riff_song(1), sign_up("cy"))
    _ = transcribe(sign_up("ann"), song, "riff", riff("3:7b9"))
    expect transcribe(sign_up("bo"), song, "riff", riff("3:7")) == "disputed"

    claimed = cy.post("{song}/sections/riff/claim", "")
    expect claimed.json_at("disputed.0.notes")
      == `[{"tick":0,"length":480,"pitch":"D4","string":3,"fret":7,"bend":2}]`
    expect claimed.json_at("disputed.1.notes")
      == `[{"tick":0,"length":480,"pitch":"D4","string":3,"fret":7}]`
    expect cy.post("{song}/sections/riff/versions", riff("3:7b8")).text_at("status") == "disputed"
    expect transcribe(sign_up("di"), song, "riff", riff("2:3b5")) == "agreed"

    tab = tablature(song)
    expect tab.json_at("sections.0.measures.0.notes") == claimed.json_at("disputed.0.notes")
    expect page(song).contains("\nG3 |-7b9-")
    expect page(song).ends_with("[riff] transcribed by ann, di\n")
  })
}

test "a bend is 1 to 4 semitones on a fretted note, and a bad one keeps its claim" with scenarios {
  with_server(() => {
    (ann, path) = (sign_up("ann"), "{riff_song(1)}/sections/riff")
    _ = ann.post("{path}/claim", "")
    for notes in ["3:0b2", "3:7b7", "3:7b12", "3:7b6"] {
      expect ann.post("{path}/versions", riff(notes)).status() == 400
    }

    expect ann.post("{path}/versions", riff("3:1b2 24b28")).status() == 201
  })
}

test "a bent note isn't refingered onto an open string" with scenarios {
  with_server(() => {
    expect serves(tablature(agreed_riff(riff("1:1b2 1")), capo_1), "2:5b6 1:0")
  })
}

test "a tuning that only has a bent note on an open string can't play it" with scenarios {
  with_server(() => {
    refused = tablature(agreed_riff(riff("6:1b2")), capo_1)
    expect refused.status() == 409 and refused.text_at("error") == "unplayable"
  })
}

test "a bend that's out of range is told that it must be 1 to 4" with scenarios {
  with_server(() => {
    (ann, path) = (sign_up("ann"), "{riff_song(1)}/sections/riff")
    _ = ann.post("{path}/claim", "")
    for bend in [-1, 0, 5, 256] {
      refused = ann.post("{path}/versions", riff("3:7b{7 + bend}"))
      expect refused.status() == 400
      expect refused.text_at("message").ends_with("bend: must be 1 to 4")
    }
  })
}
