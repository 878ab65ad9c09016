// What the server does with repeats that stop early.
import server/scenarios { Reply, power_loss, start }
import ./bodies { outline, riff }
import ./named_tunings { dadgad, open_d, standard }
import ./scenes {
  agreed_riff, log_in, outlined_song, page, serves, sign_up, tablature, transcribe, with_server,
}

fn reorder(song: Str, sections: [(Str, Int)], order: Str) -> Reply {
  log_in("admin").put("{song}/outline", outline(sections, order))
}

fn lengths(tab: Reply) -> List<Int> {
  List.filled_by(tab.int_at("sections.size"), i => tab.int_at("sections.{i}.measures.size"))
}

const chorus_and_end: [(Str, Int); 2] = [("chorus", 3), ("end", 1)]

fn finished_song() -> Text {
  song = outlined_song(outline(chorus_and_end, "chorus chorus:2 end"))
  expect log_in("admin").get("/queue").int_at("tasks.size") == 2
  for player in [sign_up("ann"), sign_up("bo")] {
    _ = transcribe(player, song, "chorus", riff("3:2 | 4 | 5"))
    _ = transcribe(player, song, "end", riff("3:7"))
  }

  song
}

test "a short repeat plays just its section's first measures" with scenarios {
  with_server(() => {
    song = finished_song()
    expect log_in("ann").get(song).json_at("order") == `["chorus","chorus:2","end"]`

    tab = tablature(song)
    expect lengths(tab) == [3, 2, 1] and serves(tab, "3:2 | 4", section: 1)
    expect tab.body.count("stops_after") == 1 and tab.int_at("sections.1.stops_after") == 2
    expect tab.text_at("sections.1.name") == "chorus"
    expect tab.int_at("credits.transcribers.size") == 4
    for i, name in ["ann", "bo"] {
      share = "credits.transcribers.{i}"
      expect tab.text_at("{share}.player") == name and tab.text_at("{share}.section") == "chorus"
      expect tab.json_at("{share}.agreed_measures") == "[1,2,3]"
    }

    text = page(song)
    expect text.lines().filter(line => line.starts_with("G3")).map(line => line.replace("-", ""))
      == ["G3 |2|4|5|", "G3 |2|4|", "G3 |7|"]
    expect text.lines().filter(line => line.contains("4/4"))
      == ["[chorus] 4/4", "[chorus] 4/4 (stops after measure 2)", "[end] 4/4"]
  })
}

test "a finished song can be given other short repeats, which outlast a restart" with scenarios {
  with_server(() => {
    song = finished_song()
    credits = tablature(song).json_at("credits")
    expect reorder(song, chorus_and_end, "chorus:1 chorus end").text_at("status") == "complete"
    tab = tablature(song)
    expect lengths(tab) == [1, 3, 1] and tab.json_at("credits") == credits

    power_loss()
    start([])
    expect tablature(song).body == tab.body
    expect log_in("ann").get(song).json_at("order") == `["chorus:1","chorus","end"]`
  })
}

test "adding a short repeat keeps a section's versions and claims" with scenarios {
  with_server(() => {
    (song, bo) = (outlined_song(outline(chorus_and_end, "chorus end")), sign_up("bo"))
    version = riff("3:2 | 4 | 5")
    _ = transcribe(sign_up("ann"), song, "chorus", version)
    _ = bo.post("{song}/sections/chorus/claim", "")
    expect reorder(song, chorus_and_end, "chorus chorus:2 end").status() == 200
    expect bo.post("{song}/sections/chorus/versions", version).text_at("status") == "agreed"
  })
}

test "a short repeat that doesn't fit is refused, and changes nothing" with scenarios {
  with_server(() => {
    (song, ann) = (finished_song(), log_in("ann"))
    (shown, tab) = (ann.get(song).body, tablature(song).body)
    numbers = ["0", "3", "4", "02", "+2", "", "1:1", "-1", "1.0", "٢", "65", "18446744073709551617"]
    for entry in numbers.map(number => "chorus:{number}") + ["end:1", "bridge:1", ":1"] {
      expect reorder(song, chorus_and_end, "chorus {entry} end").status() == 400
    }

    expect reorder(song, chorus_and_end, "chorus:2 end").status() == 400
    expect ann.get(song).body == shown and tablature(song).body == tab
  })
}

test "a short repeat counts only its played measures towards the song's 1,000" with scenarios {
  with_server(() => {
    song = outlined_song()
    expect reorder(song, [("drone", 64)], "drone" + " drone:1".repeat(936)).status() == 200
    expect reorder(song, [("drone", 64)], "drone" + " drone:1".repeat(937)).status() == 400
  })
}

test "the longest name can stop after its last measure but one" with scenarios {
  with_server(() => {
    name = "a".repeat(40)
    shown = reorder(outlined_song(), [(name, 64)], "{name} {name}:63")
    expect shown.text_at("order.1") == "{name}:63"
  })
}

test "the hand moves on from the last measure that's played" with scenarios {
  with_server(() => {
    sections = [("verse", 2), ("end", 1)]
    song = outlined_song(outline(sections, "verse verse end"))
    for (name, verse, end) in [("ann", "1:5 | 2:12", "2:5"), ("bo", "2:10 | 1:7", "3:9")] {
      player = sign_up(name)
      _ = transcribe(player, song, "verse", riff(verse))
      _ = transcribe(player, song, "end", riff(end))
    }

    expect serves(tablature(song), "2:10 | 1:7") and serves(tablature(song), "2:5", section: 2)

    _ = reorder(song, sections, "verse verse:1 end")
    tab = tablature(song)
    expect serves(tab, "2:10 | 1:7") and serves(tab, "2:10", section: 1)
    expect serves(tab, "3:9", section: 2)
  })
}

test "a short repeat warns only of the links that its played measures drop" with scenarios {
  with_server(() => {
    song = agreed_riff(riff("3:5 | 2:12 p0 | 3:5"), order: "riff riff:1 riff:2")
    tab = tablature(song, dadgad)
    expect [0, 1, 2].map(i => tab.json_at("sections.{i}.links_dropped")) == ["[2]", "[]", "[2]"]
    expect page(song, dadgad).lines().filter(line => line.contains("4/4")) == [
      "[riff] 4/4 (links dropped: 2)",
      "[riff] 4/4 (stops after measure 1)",
      "[riff] 4/4 (stops after measure 2) (links dropped: 2)",
    ]
  })
}

test "a short repeat warns only of its played measures that are out of reach" with scenarios {
  with_server(() => {
    chord = "4:4+3:5+2:0+1:0"
    song = agreed_riff(riff("3:5 | {chord} | {chord}", dadgad), order: "riff riff:1 riff:2")
    tab = tablature(song, standard)
    expect [0, 1, 2].map(i => tab.json_at("sections.{i}.out_of_reach")) == ["[2,3]", "[]", "[2]"]
    expect page(song, standard)
      .contains("\n[riff] 4/4 (stops after measure 2) (measures out of reach: 2)\n")
  })
}

test "a short repeat's heading has all three warnings, as far as it plays" with scenarios {
  with_server(() => {
    chord = "6:3+5:2+4:0+3:0+2:0+1:3"
    song = agreed_riff(riff("{chord} | 6:0+1:20 | 2:12 p0 | {chord}"), order: "riff riff:3 riff:1")
    expect page(song, open_d).lines().filter(line => line.contains("4/4")) == [
      "[riff] 4/4 (measures out of reach: 2) (links dropped: 3) (too many fingers: 1, 4)",
      "[riff] 4/4 (stops after measure 3) (measures out of reach: 2) (links dropped: 3) (too many fingers: 1)",
      "[riff] 4/4 (stops after measure 1) (too many fingers: 1)",
    ]
  })
}

test "a note doesn't ring past a stop, onto a string that the next section needs" with scenarios {
  with_server(() => {
    song = outlined_song(outline([("drone", 2)], "drone:1 drone"))
    held = riff("6:3~3840 |")
    for name in ["ann", "bo"] { _ = transcribe(sign_up(name), song, "drone", held) }
    tab = tablature(song)
    expect [0, 1].map(i => tab.int_at("sections.{i}.measures.0.notes.0.length")) == [1920, 3840]
  })
}
