// What the server does with hammer-ons, pull-offs and slides.
import server/scenarios
import ./bodies { riff }
import ./named_tunings { capo_1, dadgad, standard }
import ./scenes {
  agreed_riff, page, riff_song, serves, sign_up, tablature, transcribe, with_server,
}

test "a link that can't be played is refused with its measure, and keeps its claim" with scenarios {
  with_server(() => {
    (ann, path) = (sign_up("ann"), "{riff_song(2)}/sections/riff")
    _ = ann.post("{path}/claim", "")
    good = riff("| 3:5 h7")
    bad = ["7 h5", "5 h5", "5 p7", "5 p5", "0 /2", `2 \0`, "5 /5", "h7", "5 2:h7", "5 - h7"]
    others = [good.replace("hammer", "tap"), riff("| 3:5~479 h7~479")]
    for version in bad.map(notes => riff("| 3:{notes}")) + others {
      refused = ann.post("{path}/versions", version)
      expect refused.status() == 400 and refused.text_at("message").starts_with("measure 2 ")
    }

    expect ann.post("{path}/versions", good).status() == 201
  })
}

test "a link may cross a bar line, but only from a note in the same version" with scenarios {
  with_server(() => {
    (song, cy) = (riff_song(2), sign_up("cy"))
    _ = transcribe(sign_up("ann"), song, "riff", riff("- - 3:7 p5 | h7"))
    _ = transcribe(sign_up("bo"), song, "riff", riff("- - 3:7 5 | 8"))
    claimed = cy.post("{song}/sections/riff/claim", "")
    expect claimed.text_at("agreed.0.notes.1.link") == "pull"
    expect claimed.json_at("disputed.0.notes")
      == `[{"tick":0,"length":480,"pitch":"D4","string":3,"fret":7,"link":"hammer"}]`

    versions = "{song}/sections/riff/versions"
    expect cy.post(versions, riff("3:h7", first: 2)).status() == 400
    expect cy.post(versions, riff("3:7", first: 2)).text_at("status") == "agreed"
  })
}

fn links_dropped(tab: scenarios.Reply) -> Text { tab.json_at("sections.0.links_dropped") }

test "links and bends are served as they were written" with scenarios {
  with_server(() => {
    notes = `3:5 h7 p5 /7 | \5 7b9`
    song = agreed_riff(riff(notes))
    tab = tablature(song)
    expect serves(tab, notes) and links_dropped(tab) == "[]"
    expect tab.json_at("sections.0.measures.0.notes.0")
      == `{"tick":0,"length":480,"pitch":"C4","string":3,"fret":5}`
    expect tab.text_at("sections.0.measures.1.notes.0.link") == "slide"
    expect tab.json_at("sections.0.measures.1.notes.1")
      == `{"tick":480,"length":480,"pitch":"D4","string":3,"fret":7,"bend":2}`
    expect page(song).contains("\n[riff] 4/4\n")
    expect page(song).contains(`G3 |-5----h7----p5----/7-----|-\5----7b9---------------|`)
  })
}

test "a pull to an open string isn't kept as a wide one between frets" with scenarios {
  with_server(() => {
    song = agreed_riff(riff("2:12 p0"))
    expect serves(tablature(song), "2:12 p0") and links_dropped(tablature(song)) == "[]"

    retuned = tablature(song, dadgad)
    expect serves(retuned, "2:14 2") and links_dropped(retuned) == "[1]"
    expect page(song, dadgad).contains("\n[riff] 4/4 (links dropped: 1)\n")
  })
}

test "a pull may span five frets, or any number if it was written between frets" with scenarios {
  with_server(() => {
    tab = tablature(agreed_riff(riff("2:5 p0 | 6 p0 | 13 p1")), dadgad)
    expect serves(tab, "2:7 p2 | 8 2 | 15 p3") and links_dropped(tab) == "[2]"
  })
}

test "a link is dropped if the note before it is agreed at another pitch" with scenarios {
  settled = each("4", "5b6")
  with_server(() => {
    song = riff_song(2)
    _ = transcribe(sign_up("ann"), song, "riff", riff("- - - 3:5 | h7"))
    _ = transcribe(sign_up("bo"), song, "riff", riff("- - - 3:6 | h7"))
    for name in ["cy", "di"] {
      _ = transcribe(sign_up(name), song, "riff", riff("- - - 3:{settled}"))
    }

    tab = tablature(song)
    expect serves(tab, "- - - 3:{settled} | 7") and links_dropped(tab) == "[2]"
  })
}

test "a heading has the measures out of reach, and then those with dropped links" with scenarios {
  with_server(() => {
    song = agreed_riff(riff(`4:4+3:5+2:0+1:0 | 6:2 /4 | 4 \2`, dadgad))
    expect page(song, standard)
      .contains("\n[riff] 4/4 (measures out of reach: 1) (links dropped: 2, 3)\n")
  })
}

test "a link causes no dispute, and wins a tie between two versions" with scenarios {
  with_server(() => {
    tab = tablature(agreed_riff(riff("3:5 7"), riff("3:5 h7")))
    expect serves(tab, "3:5 h7")
      and tab.json_at("credits.transcribers.1")
        == `{"section":"riff","player":"bo","agreed_measures":[1],"picked_measures":[1]}`
  })
}

test "a link doesn't outweigh moving the hand, and isn't missed if it wasn't picked"
    with scenarios {
  with_server(() => {
    song = agreed_riff(riff("3:5 h9"), riff("3:5 2:5"), order: "riff riff")
    expect serves(tablature(song), "3:5 2:5") and links_dropped(tablature(song)) == "[]"
  })
}

test "a run of links moves to one string, where plain notes are split" with scenarios {
  with_server(() => {
    tab = tablature(agreed_riff(riff("2:0 h2 h3 | 0 2 3", dadgad)), standard)
    expect serves(tab, "3:2 h4 h5 | 3:2 2:0 1") and links_dropped(tab) == "[]"
  })
}

test "a link from another player's measure brings both notes onto one string" with scenarios {
  with_server(() => {
    song = riff_song(2)
    _ = transcribe(sign_up("ann"), song, "riff", riff("3:1 - - 5 | h7"))
    _ = transcribe(sign_up("bo"), song, "riff", riff("3:2 - - 5 | h7"))
    for name in ["cy", "di"] {
      _ = transcribe(sign_up(name), song, "riff", riff("- - - 2:1"))
    }

    expect serves(tablature(song), "- - - 2:1 | h3") and links_dropped(tablature(song)) == "[]"
  })
}

test "a run that no string can take keeps the links that it can" with scenarios {
  with_server(() => {
    tab = tablature(agreed_riff(riff("2:12 p0 h2 h3", dadgad)), standard)
    expect serves(tab, "2:10 3:2 h4 h5") and links_dropped(tab) == "[1]"
  })
}

test "links are kept among notes that sound together" with scenarios {
  with_server(() => {
    tab = tablature(agreed_riff(riff("3:1+2:1 3:/3+2:/3")), capo_1)
    expect serves(tab, "4:5+3:4 4:/7+3:/6") and links_dropped(tab) == "[]"
  })
}

test "a link is worth a stretch of five frets, and no more" with scenarios {
  with_server(() => {
    // The slide can't start on an open string, and the bass note has just one place.
    tab = tablature(agreed_riff(riff("6:2+1:1 1:/3 | 6:1+1:1 1:/3")), "E2 A2 D3 G3 A#3 F4")
    expect serves(tab, "6:2+2:7 2:/9 | 6:1+1:0 1:2") and links_dropped(tab) == "[2]"
  })
}
