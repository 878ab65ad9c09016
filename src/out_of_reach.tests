// What the server does about chords that no hand can reach.
import server/scenarios
import ./bodies { chords, outline, riff }
import ./named_tunings { dadgad, drop_d, standard }
import ./passage { Passage }
import ./samples { agreed, fretted, tuned }
import ./scenes {
  agreed_riff, outlined_song, page, served_chords, serves, sign_up, tablature, transcribe,
  with_server,
}
import ./section { Section, Shape }

// The verse is in standard tuning. The chorus is easy in DADGAD, and out of reach in standard.
fn song_with_verse(chord: Str) -> Text {
  song = outlined_song(outline([("verse", 2), ("chorus", 1)], "verse chorus verse chorus"))

  for player in [sign_up("ann"), sign_up("bo")] {
    _ = transcribe(player, song, "verse", chords([chord, chord]))
    _ = transcribe(player, song, "chorus", chords(["x x 4 5 0 0"], dadgad))
  }

  song
}

fn warnings(tab: scenarios.Reply) -> List<Text> {
  List.filled_by(tab.int_at("sections.size"), i => tab.json_at("sections.{i}.out_of_reach"))
}

test "a rarer tuning is used if the commonest leaves a chord out of reach" with scenarios {
  with_server(() => {
    song = song_with_verse("x x x x x 0")
    tab = tablature(song)
    expect tab.text_at("tuning") == dadgad and warnings(tab) == ["[]", "[]", "[]", "[]"]
    expect served_chords(tab, 0) == ["x x x x x 2", "x x x x x 2"]
    expect served_chords(tab, 1) == ["x x 4 5 0 0"]
    expect page(song).count("[chorus] 4/4\n") == 2
  })
}

test "a chord that has to be out of reach is served with a warning" with scenarios {
  // Either the reader asks for standard tuning, or DADGAD can't play the verse.
  (verse, asked) = each(("x x x x x 0", standard), ("x x x x x 24", ""))
  with_server(() => {
    song = song_with_verse(verse)
    tab = tablature(song, asked)
    expect tab.text_at("tuning") == standard and warnings(tab) == ["[]", "[1]", "[]", "[1]"]
    for chorus in [1, 3] { expect served_chords(tab, chorus) == ["x 9 7 5 3 x"] }

    text = page(song, asked)
    expect text.count("[chorus] 4/4 (measures out of reach: 1)\n") == 2
    expect text.count("[verse] 4/4\n") == 2
  })
}

test "a version that's within reach is picked over one that isn't" with scenarios {
  with_server(() => {
    song = agreed_riff(chords(["x 7 9 9 0 0"]), chords(["x 7 9 9 x x"]))
    tab = tablature(song, dadgad)
    expect served_chords(tab, 0) == ["x 7 9 9 x x"] and warnings(tab) == ["[]"]
  })
}

test "one player's doublings are played once if that brings a section within reach" with scenarios {
  with_server(() => {
    song =
      agreed_riff(chords(["x 7 9 9 0 0", "x 7 9 9 x x"]), chords(["x 7 9 9 x x", "x 7 9 9 0 0"]))
    tab = tablature(song, dadgad)
    for index in 0..2 {
      notes = "sections.0.measures.{index}.notes"
      pitches = List.filled_by(tab.int_at("{notes}.size"), i => tab.text_at("{notes}.{i}.pitch"))
      expect pitches == ["E3", "B3", "E4"]
    }

    expect warnings(tab) == ["[]"]
  })
}

test "a wide stretch that both players wrote gets no warning" with scenarios {
  chord = each("x 9 7 5 3 x", "1 x x x x 13")
  with_server(() => {
    tab = tablature(agreed_riff(chords([chord])))
    expect served_chords(tab, 0) == [chord] and warnings(tab) == ["[]"]
  })
}

const slip = "1 20 x x x x"
const barre = "1 x x x x 1"

test "one player's slip gives way to the other's chord, whoever sends first" with scenarios {
  (ann, bo, picked) = each((slip, barre, 1), (barre, slip, 0))
  with_server(() => {
    tab = tablature(agreed_riff(chords([ann]), chords([bo])))
    expect served_chords(tab, 0) == [barre] and warnings(tab) == ["[]"]
    expect tab.json_at("credits.transcribers.{picked}.picked_measures") == "[1]"
  })
}

test "a slip is refingered if each player has one" with scenarios {
  with_server(() => {
    tab = tablature(agreed_riff(chords([slip, barre]), chords([barre, slip])))
    expect served_chords(tab, 0) == [barre, barre] and warnings(tab) == ["[]"]
  })
}

test "a refingered slip is still picked if it moves the hand less" with scenarios {
  with_server(() => {
    song = outlined_song(outline([("verse", 1), ("end", 1)], "verse end"))
    for (name, verse) in [("ann", "6:1+5:20 4:17"), ("bo", "6:1+1:1 1:3")] {
      player = sign_up(name)
      _ = transcribe(player, song, "verse", riff(verse))
      _ = transcribe(player, song, "end", riff("4:17"))
    }

    tab = tablature(song)
    expect serves(tab, "6:1+1:1 4:17") and tab.json_at("sections.0.out_of_reach") == "[]"
    expect tab.json_at("credits.transcribers.0")
      == `{"section":"verse","player":"ann","agreed_measures":[1],"picked_measures":[1]}`
    expect tab.json_at("credits.transcribers.1")
      == `{"section":"verse","player":"bo","agreed_measures":[1],"picked_measures":[]}`
  })
}

test "one player's stretch is avoided by another tuning, or else warned of" with scenarios {
  with_server(() => {
    song = agreed_riff(chords(["1 x x x x 8"]), chords(["3 x x x x 8"], drop_d))
    tab = tablature(song)
    expect tab.text_at("tuning") == drop_d
    expect served_chords(tab, 0) == ["3 x x x x 8"] and warnings(tab) == ["[]"]

    asked = tablature(song, standard)
    expect served_chords(asked, 0) == ["1 x x x x 8"] and warnings(asked) == ["[1]"]
  })
}

test "the heading lists each measure that's out of reach" with scenarios {
  with_server(() => {
    song = agreed_riff(chords(["x x 4 5 0 0", "x x 0 0 0 0", "x x 4 5 0 0"], dadgad))
    expect page(song, standard).contains("\n[riff] 4/4 (measures out of reach: 1, 3)\n")
  })
}

// A low G rings through both measures, and each player has their own place for the A in the second.
fn ringing_g(ann: Note, bo: Note) -> AgreedSection {
  var section = Section(Shape { measures: 2 })
  for (player, a) in [("ann", ann), ("bo", bo)] {
    section.submit(player, Passage(tuned(standard), 3840, [fretted(6, 3, 0, 3840), a]))
  }

  agreed(section)
}

test "a stretch is trusted only as far as both players wrote it" {
  (low_g, near, far, farther) =
    (fretted(6, 3, 0, 3840), fretted(1, 5, 1920), fretted(2, 10, 1920), fretted(3, 14, 1920))
  expect measures_out_of_reach([low_g, far], ringing_g(near, near)) == [2]
  expect measures_out_of_reach([low_g, far], ringing_g(near, each(far, farther))) == [2]
  expect measures_out_of_reach([low_g, far], ringing_g(far, each(far, farther))) == []
  expect measures_out_of_reach([low_g, farther], ringing_g(far, each(near, farther))) == [2]
}

test "five frets are within reach, and so is an open string or a note that has ended" {
  section = ringing_g(fretted(1, 5, 1920), fretted(1, 5, 1920))
  expect measures_out_of_reach([fretted(6, 3), fretted(1, 9)], section) == [1]
  expect measures_out_of_reach(
    [fretted(6, 3), each(fretted(1, 8), fretted(1, 0), fretted(1, 9, 480))],
    section,
  ) == []
}
