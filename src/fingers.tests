// What the server does about chords that need more than four fingers.
import server/scenarios
import ./bodies { chords, riff }
import ./named_tunings { open_d, open_g }
import ./scenes { agreed_riff, page, served_chords, tablature, with_server }

test "an easy chord that needs five fingers in another tuning is warned of" with scenarios {
  with_server(() => {
    song = agreed_riff(chords(["3 2 0 0 0 3", "1 3 3 2 1 1"]))
    for (tuning, first, second, measures, heading) in [
      ("", "3 2 0 0 0 3", "1 3 3 2 1 1", "[]", "[riff] 4/4"),
      (open_d, "5 2 0 1 2 5", "3 3 3 3 3 3", "[1]", "[riff] 4/4 (too many fingers: 1)"),
      (open_g, "5 4 0 0 0 5", "3 5 3 2 1 3", "[2]", "[riff] 4/4 (too many fingers: 2)"),
    ] {
      tab = tablature(song, tuning)
      expect served_chords(tab, 0) == [first, second]
      expect tab.json_at("sections.0.too_many_fingers") == measures
      expect tab.json_at("sections.0.out_of_reach") == "[]"
      expect page(song, tuning).contains("\n{heading}\n")
    }
  })
}

test "notes that ring into a measure keep their fingers, if that measure is played" with scenarios {
  (length, measures) = each((960, "[2]"), (480, "[]"))
  with_server(() => {
    song = agreed_riff(riff("- - - 6:1+5:2+4:3+3:4~{length} | 2:5"), order: "riff riff:1")
    tab = tablature(song)
    expect [0, 1].map(i => tab.json_at("sections.{i}.too_many_fingers")) == [measures, "[]"]
  })
}

test "the heading has this warning last" with scenarios {
  with_server(() => {
    chord = "6:3+5:2+4:0+3:0+2:0+1:3"
    song = agreed_riff(riff("{chord} | 6:0+1:20 | {chord} 2:12 p0"))
    expect page(song, open_d).contains(
      "\n[riff] 4/4 (measures out of reach: 2) (links dropped: 3) (too many fingers: 1, 3)\n"
    )
  })
}
