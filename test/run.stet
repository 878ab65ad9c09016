// Runs the largest song through the built server, on real sockets and files.
import exec
import json { Json }
import web
import ./built_server {
  Measure, Note, Section, put_outline, request_song, sign_in, standard, start, stop, transcribe,
}

data PlayedSection { measures: List<Measure> }
data Tablature is Json { sections: List<PlayedSection> }

// 32 six-string chords in each measure, for a sixth string that's tuned down by `drop` semitones.
fn strumming(measures: Int, drop: Int) -> List<Measure> {
  List.filled_by(measures, index => {
    notes = List.filled_by(192, i => {
      string = 6 - i % 6
      fret = index % 12 + (if string == 6 { drop } else { 0 })
      Note { tick: i / 6 * 60, length: 60, string, fret }
    })

    Measure { number: index + 1, notes }
  })
}

// Each of eight more players settles one measure, which gives a section the most candidates.
fn transcribe_with_ten_players(id: Str, sections: [Section]) {
  for turn in 0..10 {
    player = sign_in("/join", "player-{turn}")
    for section in sections {
      var measures = strumming(section.measures, 0)
      for edit measure in measures {
        if turn > 0 and turn < measure.number <= 9 { measure.notes[0].length = turn }
      }

      if turn >= 2 { measures.retain(measure => turn <= measure.number <= 9) }
      transcribe(player, id, section.name, standard, measures)
    }
  }
}

// Each measure is one run on this string, which climbs and falls, and ends in a bend.
fn soloing(measures: Int, string: Int, lowest_fret: Int) -> List<Measure> {
  notes = List.filled_by(192, i => Note {
    tick: 10 * i,
    length: 10,
    string,
    fret: lowest_fret + [0, 2, 4, 2][i % 4],
    bend: if i == 191 { 2 } else { none },
    link: if i == 0 { none } else { Text(["pull", "hammer", "slide", "slide"][i % 4]) },
  })

  List.filled_by(measures, index => Measure { number: index + 1, notes })
}

// The lowest note is out of the second string's range in standard tuning, so every run has to move.
fn longest_solo_keeps_its_links(admin: web.Client, sections: List<Section>) {
  id = request_song(admin)
  put_outline(admin, id, sections)
  for name in ["cy", "di"] {
    player = sign_in("/join", name)
    for section in sections {
      transcribe(player, id, section.name, "D2 A2 D3 G3 A3 D4", soloing(section.measures, 2, 1))
    }
  }

  played = admin.get_json<Tablature>("/songs/{id}/tablature?tuning=E2+A2+D3+G3+B3+E4").sections
  if played.map(section => section.measures)
      != sections.map(section => soloing(section.measures, 3, 3)) {
    panic("the solo isn't on one string, with its links and bends")
  }

  _ = admin.get("/songs/{id}/tablature.txt")
}

// A copy of the whole section for each of these repeats would be past a request's memory limit.
fn most_short_repeats_are_served(admin: web.Client) {
  id = request_song(admin)
  put_outline(admin, id, [Section { name: "drone", measures: 64 }], List.filled(936, "drone:1"))
  for name in ["ed", "flo"] {
    transcribe(sign_in("/join", name), id, "drone", standard, strumming(64, 0))
  }

  played = admin.get_json<Tablature>("/songs/{id}/tablature").sections
  if played.map(section => section.measures)
      != [strumming(64, 0)] + List.filled(936, strumming(1, 0)) {
    panic("the short repeats aren't the drone's first measure")
  }

  _ = admin.get("/songs/{id}/tablature.txt")
}

fn main() {
  var server = start()
  admin = sign_in("/login", "admin")
  id = request_song(admin)

  // The outline with the most sections gets through the store's rules in time.
  bars = List.filled_by(1_000, i => Section { name: "bar-{i}", measures: 1 })
  put_outline(admin, id, bars)

  // These come to 1,000 measures.
  sections =
    List.filled_by(16, i => Section { name: "part-{i}", measures: min(64, 1_000 - 64 * i) })
  put_outline(admin, id, sections)

  for (name, sixth_string, drop) in [("ann", "E2", 0), ("bo", "D2", 2)] {
    player = sign_in("/join", name)
    for section in sections {
      tuning = "{sixth_string} A2 D3 G3 B3 E4"
      transcribe(player, id, section.name, tuning, strumming(section.measures, drop))
    }
  }

  disputed = request_song(admin)
  put_outline(admin, disputed, sections)
  transcribe_with_ten_players(disputed, sections)

  // The songs are really on the disk.
  _ = exec.stop(server, :kill, 0s)
  server = start()
  for song in [id, disputed] {
    played = admin.get_json<Tablature>("/songs/{song}/tablature").sections
    if played.map(section => section.measures)
        != sections.map(section => strumming(section.measures, 0)) {
      panic("the tablature isn't what was agreed")
    }
  }

  _ = admin.get("/songs/{id}/tablature.txt")
  longest_solo_keeps_its_links(admin, sections)
  most_short_repeats_are_served(admin)
  stop(server)
}
