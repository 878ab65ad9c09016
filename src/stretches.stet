// The rule on stretches: two fretted notes that sound together may be a full reach apart, or as far
// as two different players each wrote them.
//
// It's applied twice. Before notes are fingered, a `Trust` says which of their written stretches a
// search may keep. Afterwards, `is_too_far` judges the frets that were chosen, which decides the
// warnings. A slip is a stretch that's too far as its own player wrote it. A search that wants two
// players' word trusts no slip, and so never trusts a stretch that would be warned of.
import ./agreed_section { AgreedSection, players_of }
import ./agreement { Agreement, Reading }
import ./passage { Note, Ticks }
import ./tuning { Fret }

// How many frets apart two notes that sound together can be, with ease and with an effort.
pub const easy_reach = 3
pub const full_reach = 5

// An open string needs no finger.
pub fn stretch(a: Fret, b: Fret) -> Int {
  if a == 0 or b == 0 { 0 } else { (a - b).abs() }
}

pub spec fn frets_apart(a: Note, b: Note) -> Int {
  if a.fret > 0 and b.fret > 0 { max(a.fret, b.fret) - min(a.fret, b.fret) } else { 0 }
}

// These readings are one player's, and have both notes at least as far apart.
spec fn has_as_wide(of_a: Reading, of_b: Reading, a: Note, b: Note) -> Bool {
  of_a.player == of_b.player and any x in of_a.notes {
    x.sound == a.sound and any y in of_b.notes {
      y.sound == b.sound and frets_apart(x, y) >= frets_apart(a, b)
    }
  }
}

// Two players wrote it. An agreement's readings are always those of different players.
pub spec fn is_written_twice(a: Note, b: Note, section: AgreedSection) -> Bool {
  section.measures.get(section.shape.measure_number(a) - 1) is some(of_a)
    and section.measures.get(section.shape.measure_number(b) - 1) is some(of_b)
    and (has_as_wide(of_a.first, of_b.first, a, b) or has_as_wide(of_a.first, of_b.second, a, b))
    and (has_as_wide(of_a.second, of_b.first, a, b) or has_as_wide(of_a.second, of_b.second, a, b))
}

// It takes both players who agreed on the notes to vouch for a stretch, whoever was picked.
pub fn is_too_far(a: Note, b: Note, section: AgreedSection) -> Bool {
  claim result == (frets_apart(a, b) > 5 and not is_written_twice(a, b, section))

  if stretch(a.fret, b.fret) <= full_reach { return false }
  of_a = section.measures[section.shape.measure_number(a) - 1]
  of_b = section.measures[section.shape.measure_number(b) - 1]
  not (wrote_as_wide(of_a.first, of_b, a, b) and wrote_as_wide(of_a.second, of_b, a, b))
}

fn wrote_as_wide(of_a: Reading, of_b: Agreement, a: Note, b: Note) -> Bool {
  own = of_b.reading_by(of_a.player) else return false
  of_a.notes.any(
    x => x.sound == a.sound and own.notes.any(y => {
      y.sound == b.sound and stretch(x.fret, y.fret) >= stretch(a.fret, b.fret)
    })
  )
}

// Whose word a search takes for a written stretch. `written_frets` doesn't ask who wrote the two
// notes, `one_player` needs the same player to have written both, and `two_players` also needs a
// second for anything beyond a full reach.
pub type Trust = written_frets | one_player(Writers) | two_players(Writers)

// `players` says whose agreed reading each of the section's measures is taken from.
pub data Writers { section: read AgreedSection, players: [Text] }

// Returns how much of the stretch between these written notes is taken to be playable.
pub fn Trust.allowed_stretch(self, a: Note, b: Note) -> Int {
  written = stretch(a.fret, b.fret)
  if written <= easy_reach { return written }
  match self {
    :written_frets => written
    :one_player(writers) => if writers.is_one_hand(a, b) { written } else { 0 }
    :two_players(writers) => if writers.is_one_hand(a, b) { writers.confirmed(a, b) } else { 0 }
  }
}

// Where a note rings into another player's measure, nobody has tried the two together.
fn Writers.is_one_hand(self, a: Note, b: Note) -> Bool {
  @players[@index_of(a)] == @players[@index_of(b)]
}

fn Writers.index_of(self, note: Note) -> Int { @section.shape.measure_number(note) - 1 }

// Returns as much of one player's stretch as the rule allows. Unlike `is_too_far`, it bisects the
// readings, since the searches ask it of every wide pair.
fn Writers.confirmed(self, a: Note, b: Note) -> Int {
  written = stretch(a.fret, b.fret)
  if written <= full_reach { return written }
  (of_a, of_b) = (@witness_of(a), @witness_of(b))
  if of_a.player != of_b.player { return 0 }

  var widest = 0
  for x in starting_at(of_a.notes, a.sound.start) {
    if x.sound != a.sound { continue }
    for y in starting_at(of_b.notes, b.sound.start) {
      if y.sound == b.sound { widest = max(widest, stretch(x.fret, y.fret)) }
    }
  }

  min(written, widest)
}

fn Writers.witness_of(self, note: Note) -> read Reading {
  index = @index_of(note)
  @section.measures[index].witness_for(@players[index])
}

// The notes have to be in order of their starts.
fn starting_at(notes: [Note], start: Ticks) -> [Note] {
  rest = notes[notes.partition_point(note => note.sound.start < start)..]
  rest[..rest.find_where(note => note.sound.start > start) else rest.size]
}

fn Writers.is_slip(self, a: Note, b: Note) -> Bool {
  written = stretch(a.fret, b.fret)
  written > full_reach and @is_one_hand(a, b) and @confirmed(a, b) < written
}

// The notes have to be these writers' own, in order of their starts.
pub fn Writers.has_slip(self, written: [Note]) -> Bool {
  var ringing = List<Note>()
  for note in written {
    ringing.retain(held => held.sound.end > note.sound.start)
    if ringing.any(held => @is_slip(held, note)) { return true }
    ringing.push(note)
  }

  false
}

// Whether any player has a slip in their agreed readings.
pub fn has_slips(section: AgreedSection) -> Bool {
  players_of(section.measures).any(player => {
    var own = List<Note>()
    for agreement in section.measures {
      if agreement.reading_by(player) is some(reading) { own.extend(reading.notes) }
    }

    Writers { section, players: List.filled(section.measures.size, player) }.has_slip(own)
  })
}
