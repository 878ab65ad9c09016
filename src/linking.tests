// Compares the links that refingering keeps with what it could have kept, and with what they cost.
import random { Rng }
import ./arrangement { Arrangement }
import ./candidates { UnplayableMeasure, candidates }
import ./drawn_links { check_links, written_links }
import ./drawn_songs {
  DrawnSection, Fingered, Heard, Take, draw_song, guitars, links_between, pick,
}
import ./reach { fingerings, frets_beyond }
import ./samples { submitted, tuned }
import ./warnings { Warnings }

fn played(arrangement: Arrangement) -> List<Fingered> {
  arrangement.passage.notes.map(note => {
    sound = note.sound
    Fingered {
      heard: Heard {
        start: sound.start,
        end: sound.end,
        pitch: sound.pitch,
        bend: sound.bend else 0,
      },
      string: note.string,
      fret: note.fret,
      link: note.link.map(link => Text(link.kind.name)),
    }
  })
}

fn without_links(drawn: DrawnSection) -> DrawnSection {
  var plain = drawn
  for edit version in plain.versions {
    for edit sent in version {
      sent.notes.sort_by(note => note.link is none)  // So a doubling's notes keep their order.
      for edit note in sent.notes { note.link = none }
    }
  }

  plain
}

test "with any effort, lone runs are kept, and links cost no candidate its place or reach" (
  seed: u32,
) {
  var rng = random.new(seed)
  effort = each(Effort.all)
  for drawn in draw_song(edit rng, :solo).sections {
    (linked, plain) = (submitted(drawn), submitted(without_links(drawn)))
    for guitar in guitars {
      tuning = tuned(guitar.tuning)
      before = candidates(plain, plain.measures, tuning, effort) catch _ {
        expect candidates(linked, linked.measures, tuning, effort) fails UnplayableMeasure { .. }
        continue
      }

      after = candidates(linked, linked.measures, tuning, effort)
      expect after.map(each => copy each.players) == before.map(each => copy each.players)
      for at, found in after {
        expect found.out_of_reach.all(number => before[at].out_of_reach.has(number))
        picked = drawn.agreed.flat_map(pair => {
          pair.filter(sent => sent.player == found.players[sent.number - 1])
        })

        check_links(played(found), Warnings(found, linked).links_dropped, picked, drawn, guitar)
      }
    }
  }
}

// Ann and Bo both send linked notes on two strings, which sound together.
fn draw_double_stops(edit rng: Rng) -> DrawnSection {
  var notes = List<Fingered>()
  (guitar, position) = (pick(edit rng, guitars), rng.between(1, 8))
  for string in rng.sample([1, 2, 3, 4], 2) {
    var start = pick(edit rng, [0, 0, 240]), last_fret: Int? = none
    for _ in 0..3 {
      fret = if rng.chance(0.2) { 0 } else { position + rng.below(4) }
      end = start + pick(edit rng, [240, 480, 480])
      heard = Heard { start, end, pitch: guitar.open[string - 1] + fret }
      link = if last_fret is some(from) { rng.choice(links_between(from, fret)) } else { none }
      notes.push(Fingered { heard, string, fret, link })
      start = end
      last_fret = fret
    }
  }

  notes.sort_by(note => note.heard)
  takes: [Take; 2] = [
    Take { player: "ann", guitar, number: 1, notes },
    Take { player: "bo", guitar, number: 1, notes },
  ]

  versions: List<List<Take>> = [[takes[0]], [takes[1]]]
  DrawnSection { name: "riff", beats: 4, beat_unit: 4, versions, agreed: [takes] }
}

// The guitars' open strings all differ, so a note's fret says which string it's on.
fn links_kept(frets: [Int], drawn: DrawnSection) -> Int {
  notes = drawn.agreed[0][0].notes
  written_links([drawn.agreed[0][0]], drawn).count(link => {
    to = notes.find(link.to) else panic("a note is missing")
    any from in 0..notes.size {
      (notes[from].heard.end, notes[from].heard.pitch)
          == (link.from.heard.end, link.from.heard.pitch)
        and notes[from].heard.pitch - frets[from] == link.to.heard.pitch - frets[to]
        and link.fits(frets[from], frets[to])
    }
  })
}

// The search only follows so many ways, so these are fixed cases and not a promise.
test "no fingering within reach keeps more links on two strings, or as many with less stretch" {
  var rng = random.new(1)
  for _ in 0..200 {
    (drawn, guitar) = (draw_double_stops(edit rng), pick(edit rng, guitars))
    written = drawn.agreed[0][0].notes
    best = fingerings(written.map(note => note.heard), guitar)
        .filter(frets => frets_beyond(5, frets, written, ["ann"]) == 0)
        .map(frets => (-links_kept(frets, drawn), frets_beyond(3, frets, written, ["ann"])))
        .min()
      else continue

    section = submitted(drawn)
    notes = played(candidates(section, section.measures, tuned(guitar.tuning))[0])
    frets = notes.sorted_by(note => note.heard).map(note => note.fret)
    expect (-notes.count(note => note.link is not none), frets_beyond(3, frets, written, ["ann"]))
      == best
  }
}
