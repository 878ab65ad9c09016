import server/scenarios { anonymous, power_loss, start }
import ./bodies { chords, outline, riff }
import ./named_tunings { drop_d }
import ./scenes {
  greensleeves, log_in, outlined_song, served_chords, sign_up, transcribe, with_server,
}

// The verse is disputed and then settled, and the chorus needs a low D.
fn finished_song() -> Text {
  (ann, bo, song) = (sign_up("ann"), sign_up("bo"), outlined_song())
  _ = transcribe(ann, song, "verse", riff("6:3 | 1:1"))
  _ = transcribe(bo, song, "verse", riff("6:5 | 3:12", drop_d))
  _ = transcribe(sign_up("mistaken"), song, "verse", riff("1:2", first: 2))
  _ = transcribe(sign_up("cy"), song, "verse", riff("1:3", first: 2))
  for player in [ann, bo] { _ = transcribe(player, song, "chorus", riff("6:0", drop_d)) }

  song
}

test "the tablature has each repeat, and credits those whose notes were agreed" with scenarios {
  with_server(() => {
    path = "{finished_song()}/tablature"
    tab = log_in("ann").get(path)
    expect tab.text_at("tuning") == drop_d and tab.int_at("sections.size") == 3
    expect tab.json_at("sections.0") == tab.json_at("sections.2")
    expect tab.json_at("sections.0.measures.0.notes")
      == `[{"tick":0,"length":480,"pitch":"G2","string":6,"fret":5}]`
    expect tab.json_at("sections.0.measures.1.notes")
      == `[{"tick":0,"length":480,"pitch":"G4","string":3,"fret":12}]`
    expect tab.text_at("sections.1.measures.0.notes.0.pitch") == "D2"

    expect tab.text_at("credits.outlined_by") == "admin" and not tab.contains("mistaken")
    expect tab.json_at("credits.transcribers.1")
      == `{"section":"verse","player":"bo","agreed_measures":[1,2],"picked_measures":[1,2]}`
    expect tab.json_at("credits.transcribers.2")
      == `{"section":"verse","player":"cy","agreed_measures":[2],"picked_measures":[]}`
    expect anonymous().get(path).status() == 401
  })
}

test "a song outlasts a power failure, and a player who leaves" with scenarios {
  with_server(() => {
    path = "{finished_song()}/tablature"
    ann = log_in("ann")
    tab = ann.get(path).body
    power_loss()
    start([])
    expect ann.get(path).body == tab

    expect log_in("bo").delete("/me").status() == 204
    expect ann.get(path).body == tab.replace(`"bo"`, `"a former member"`)
  })
}

test "a reader can ask for any tuning that has the song's notes" with scenarios {
  with_server(() => {
    path = "{finished_song()}/tablature"
    ann = log_in("ann")
    retuned = ann.get("{path}?tuning=B1+E2+A2+D3+G3+B3+E4")
    expect retuned.json_at("sections.1.measures.0.notes")
      == `[{"tick":0,"length":480,"pitch":"D2","string":7,"fret":3}]`
    expect ann.get("{path}?tuning=E2+A2+D3+G3+B3+E4").text_at("message")
      == "measure 3 of the song needs another tuning"
    expect ann.get("{path}?tuning=standard").status() == 400
  })
}

test "there's no tablature until every measure is agreed" with scenarios {
  with_server(() => {
    (song, admin) = (finished_song(), log_in("admin"))
    _ = admin.delete("{song}/sections/chorus/versions")
    requested = "/songs/{admin.post("/songs", greensleeves).text_at("id")}"
    for path in [song, requested] {
      expect admin.get("{path}/tablature").text_at("error") == "incomplete"
    }
  })
}

test "the tablature comes as plain text too" with scenarios {
  with_server(() => {
    path = "{finished_song()}/tablature.txt"
    page = log_in("ann").get(path).body
    expect page.starts_with("Greensleeves - Traditional\nTuning: {drop_d}\n\n[verse] 4/4\nE4 |")
    expect page.count("G3 |-------------------------|-12----------------------|") == 2
    expect page.contains("[chorus] 3/4") and page.contains("D2 |-0-----------------|")
    expect page.ends_with("[verse] transcribed by ann, bo, cy\n[chorus] transcribed by ann, bo\n")
  })
}

test "a gap at the end of a version is filled with the next section in mind" with scenarios {
  with_server(() => {
    song = outlined_song(outline([("intro", 1), ("verse", 3), ("outro", 1)], "intro verse outro"))

    (high, low, silence) = ("x x 17 x x x", "x x x x x 3", "x x x x x x")
    (ann, bo) = (sign_up("ann"), sign_up("bo"))
    for player in [ann, bo] {
      for section in ["intro", "outro"] { _ = transcribe(player, song, section, chords([high])) }
    }

    _ = transcribe(ann, song, "verse", chords([low, silence, low]))
    _ = transcribe(bo, song, "verse", chords([high, silence, "x x 16 x x x"]))
    expect transcribe(sign_up("cy"), song, "verse", chords([high], first: 3)) == "agreed"

    tab = ann.get("{song}/tablature")
    expect [0, 1, 2].map(at => served_chords(tab, at)) == [[high], [high, silence, high], [high]]
  })
}
