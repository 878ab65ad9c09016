// What the server does with a doubled pitch that it's short of strings for.
import server/scenarios
import ./bodies { riff }
import ./named_tunings { drop_d, standard }
import ./scenes { agreed_riff, outlined_song, serves, sign_up, tablature, transcribe, with_server }

const all_d = "D2 D2 D3 D3 D4 D4"

test "a pitch that both players doubled is played once where it has to be" with scenarios {
  with_server(() => {
    song = agreed_riff(riff("6:0+5:0", all_d))
    expect serves(tablature(song), "6:0+5:0") and serves(tablature(song, drop_d), "6:0")
  })
}

// Ann and Bo agree on a verse of two measures and a chorus of one, each given with its tuning.
fn song_of(verse: (Str, Str), chorus: (Str, Str)) -> Text {
  song = outlined_song()
  for player in [sign_up("ann"), sign_up("bo")] {
    _ = transcribe(player, song, "verse", riff(verse.0, verse.1))
    _ = transcribe(player, song, "chorus", riff(chorus.0, chorus.1))
  }

  song
}

test "a rarer tuning that has room for the doublings comes first" with scenarios {
  with_server(() => {
    tab = tablature(song_of(("1:0 | 0", drop_d), ("6:0+5:0", all_d)))
    expect tab.text_at("tuning") == all_d and serves(tab, "6:0+5:0", section: 1)
  })
}

test "if no tuning has room, just the section that needs it loses its doublings" with scenarios {
  with_server(() => {
    tab = tablature(song_of(("1:24 | 1:0+2:5", drop_d), ("6:0+5:0", all_d)))
    expect tab.text_at("tuning") == drop_d
    expect serves(tab, "1:24 | 1:0+2:5") and serves(tab, "6:0", section: 1)
  })
}

test "a song that's still unplayable names a measure that really is" with scenarios {
  with_server(() => {
    expect tablature(agreed_riff(riff("6:2+5:2 | 6:0", all_d)), standard).text_at("message")
      == "measure 2 of the song needs another tuning"
  })
}

test "a doubling that's played once keeps a link, and warns of a second" with scenarios {
  with_server(() => {
    tab = tablature(agreed_riff(riff("6:0+5:0 6:2+5:h2 | 6:0+5:0 6:h2+5:h2", all_d)), drop_d)
    expect serves(tab, "6:0 h2 | 0 h2") and tab.json_at("sections.0.links_dropped") == "[2]"
  })
}

test "so does one that only one of the players has" with scenarios {
  with_server(() => {
    song = agreed_riff(riff("6:1 5:0 6:7+5:h2 | 6:5"), riff("6:1 5 7 | 6:5+5:0"))
    tab = tablature(song, "F2 C3 F3 A#3")
    expect serves(tab, "4:0 4 h6 | 4") and tab.json_at("sections.0.links_dropped") == "[]"
  })
}
