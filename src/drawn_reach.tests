// What the rules on reach make of a drawn section. Like drawn_songs.tests, it uses none of the
// service's code.
import random
import ./drawn_songs {
  DrawnSection, Fingered, Guitar, Heard, draw_song, draw_strumming, guitars, heard_by_both, players,
}

pub fn overlap(a: Heard, b: Heard) -> Bool { a.start < b.end and b.start < a.end }

pub fn span(a: Int, b: Int) -> Int {
  if min(a, b) == 0 { 0 } else { max(a, b) - min(a, b) }
}

fn agreed_notes_by(player: Str, section: DrawnSection) -> List<Fingered> {
  takes = section.agreed.flat_map(pair => pair.filter(sent => sent.player == player))
  takes.flat_map(sent => copy sent.notes)
}

// Whether a hand is taken to reach these two notes when they're so many frets apart.
fn is_in_reach(section: DrawnSection, a: Heard, b: Heard, frets: Int) -> Bool {
  frets <= 5
    or 2 <= players.count(player => {
      notes = agreed_notes_by(player, section)
      notes.any(x => notes.any(y => (x.heard, y.heard) == (a, b) and span(x.fret, y.fret) >= frets))
    })
}

// Returns the measures that need a warning, if the section is played with these notes.
pub fn measures_out_of_reach(section: DrawnSection, played: [Fingered]) -> List<Int> {
  var numbers = List<Int>()
  for a in played {
    for b in played {
      if overlap(a.heard, b.heard)
          and not is_in_reach(section, a.heard, b.heard, span(a.fret, b.fret)) {
        numbers.push_unique(max(a.heard.start, b.heard.start) / section.bar() + 1)
      }
    }
  }

  numbers.sorted()
}

// Goes across the neck at each fret. A finger lies over the strings until one has to sound lower.
fn fingers_at(time: Int, played: [Fingered]) -> Int {
  sounding = played.filter(note => note.heard.start <= time < note.heard.end)
  var fingers = 0
  for fret in 1..=24 {
    var is_down = false
    for note in sounding.sorted_by(note => note.string) {
      if note.fret == fret and not is_down { fingers += 1 }
      if note.fret <= fret { is_down = note.fret == fret }
    }
  }

  fingers
}

// `bar` is the ticks in a measure.
pub fn measures_short_of_fingers(played: [Fingered], bar: Int) -> List<Int> {
  starts = played.map(note => note.heard.start).filter(time => fingers_at(time, played) > 4)
  Set.of(starts.map(time => time / bar + 1)).keys().sorted()
}

// Follows every way to finger the notes within reach, and within 5 frets or as far apart as they're
// given.
fn can_reach(guitar: Guitar, given: [Fingered], section: DrawnSection) -> Bool {
  notes = given.sorted_by(note => note.heard)

  // A way has the index, string and fret of each note that's ringing.
  var ways = Set.of([List<(Int, Int, Int)>()])
  for at, note in notes {
    var next = Set<List<(Int, Int, Int)>>()
    for way in ways {
      ringing = way.filter(((i, _, _)) => overlap(notes[i].heard, note.heard))
      for string, open in guitar.open {
        fret = note.heard.pitch - open
        fits = ringing.all(((i, held_string, held_fret)) => {
          frets = span(held_fret, fret)
          held_string != string
            and frets <= max(5, span(notes[i].fret, note.fret))
            and is_in_reach(section, notes[i].heard, note.heard, frets)
        })

        if note.heard.allows(fret) and fits { _ = next.add(ringing + [(at, string, fret)]) }
      }
    }

    ways = next
  }

  not ways.is_empty()
}

// Someone who agreed on every measure has a version that's within reach, with all its doublings.
pub fn can_reach_a_version(guitar: Guitar, section: DrawnSection) -> Bool {
  players.any(player => {
    section.agreed.all(takes => takes.any(sent => sent.player == player))
      and can_reach(guitar, agreed_notes_by(player, section), section)
  })
}

// The notes that both players have are within 5 frets, whatever stretches anyone wrote.
pub fn can_reach_shared_notes(guitar: Guitar, section: DrawnSection) -> Bool {
  shared = section.agreed.flat_map(takes => heard_by_both(takes))
  can_reach(guitar, shared.map(heard => Fingered { heard, string: 0, fret: 0 }), section)
}

test "the sections that are drawn are often hard to reach" {
  var rng = random.new(1), by_stretch = 0, by_fewer_doublings = 0, by_neither = 0
  for section in List.filled_by(40, _ => draw_song(edit rng)).flat_map(song => copy song.sections) {
    for guitar in guitars {
      if not guitar.can_play(section.agreed.flat_map(takes => heard_by_both(takes))) { continue }
      match (can_reach_a_version(guitar, section), can_reach_shared_notes(guitar, section)) {
        (true, false) => by_stretch += 1
        (false, true) => by_fewer_doublings += 1
        (false, false) => by_neither += 1
        (true, true) => {}
      }
    }
  }

  expect by_stretch >= 10 and by_fewer_doublings >= 10 and by_neither >= 10
}

test "the sections that are drawn often have a stretch that just one player wrote" {
  var rng = random.new(1)
  sections = List.filled_by(40, _ => draw_song(edit rng)).flat_map(song => copy song.sections)
  expect sections.count(section => players.any(player => {
    not measures_out_of_reach(section, agreed_notes_by(player, section)).is_empty()
  })) >= 10
}

test "the strumming that's drawn often needs too many fingers, and often doesn't" {
  var rng = random.new(1), listed = 0
  for _ in 0..20 {
    section = draw_strumming(edit rng).sections[0]
    listed += measures_short_of_fingers(agreed_notes_by("ann", section), section.bar()).size
  }

  expect 20 <= listed <= 60
}
