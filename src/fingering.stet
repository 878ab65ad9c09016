// Fits notes from any players' tunings onto one guitar.
import ./passage { Note, Passage, Ticks }
import ./tuning { Fret, StringNumber, Tuning, max_fret }

// How many frets apart two notes that sound together may be. The first that works is used.
const reaches = [3, 5, max_fret]

// No fingering gets past this note, since it's out of range or has no string left.
pub data Unplayable { note: Note }

// A note as this player wrote it.
pub data Written { note: Note, player: Str }

// Keeps each note as near as it can to the fret where it was written. The notes have to be in order
// of their starts, and end within `length`.
pub fn refinger(written: [Written], tuning: Tuning, length: Ticks) -> Passage {
  claim if succeeds { result.tuning == tuning and result.length == length }
  claim if succeeds {
    result.notes.size == written.size
      and every i in 0..written.size { result.notes[i].sound == written[i].note.sound }
  }

  strings = choose_strings(written, tuning)
  var notes = List<Note>()
  for at, each in written {
    sound = each.note.sound
    fret = tuning.fret_for(strings[at], sound.pitch) else panic("a string can't reach its note")
    notes.push(Note { sound, string: strings[at], fret })
  }

  Passage(tuning, length, notes) catch _ { panic("the chosen strings can't be played") }
}

// A phrase ends where nothing is ringing, so its strings can be chosen by themselves.
fn choose_strings(written: [Written], tuning: Tuning) -> List<StringNumber> {
  var strings = List<StringNumber>(), silent_at = 0
  for at, each in written {
    silent_at = max(silent_at, each.note.sound.end)
    if written.get(at + 1) is some(next) and next.note.sound.start < silent_at { continue }
    strings.append(choose_for_phrase(written[strings.size..at + 1], tuning))
  }

  strings
}

fn choose_for_phrase(phrase: [Written], tuning: Tuning) -> List<StringNumber> {
  // The search would only find this out by trying every fingering of the notes before it.
  for written in phrase {
    if moves(written, 0, [], tuning, max_fret).is_empty() { fail Unplayable { note: written.note } }
  }

  for reach in reaches {
    return search(phrase, tuning, reach) catch unplayable {
      if reach == max_fret { fail unplayable }
      continue
    }
  }

  panic("the last reach is the whole neck")
}

data Placement { written: Written, string: StringNumber, fret: Fret }

// A way to play the note at this index, while these earlier ones still ring.
data Move { at: Size, placement: Placement, ringing: List<Placement> }

// A depth-first search that tries the nearest places first. It finds a fingering if there is one.
fn search(phrase: [Written], tuning: Tuning, reach: Int) -> List<StringNumber> {
  var pending = moves(phrase[0], 0, [], tuning, reach)
  var strings = List<StringNumber>(), seen = Set<(Int, List<StringNumber>)>(), furthest = 0
  while pending.pop() is some(move) {
    strings.truncate(move.at)
    strings.push(move.placement.string)
    next = phrase.get(strings.size) else return strings
    furthest = max(furthest, strings.size)

    // What can follow depends only on which strings the ringing notes are on.
    ringing = (move.ringing + [move.placement]).filter(
      held => held.written.note.sound.end > next.note.sound.start
    )
    if seen.add((strings.size, ringing.map(held => held.string))) {
      pending.append(moves(next, strings.size, ringing, tuning, reach))
    }
  }

  fail Unplayable { note: phrase[furthest].note }
}

// Returns the ways to play a note, with the best last.
fn moves(
  written: Written,
  at: Size,
  ringing: [Placement],
  tuning: Tuning,
  reach: Int,
) -> List<Move> {
  note = written.note
  var found = List<Move>()
  for string in 1..=tuning.string_count() {
    fret = tuning.fret_for(string, note.sound.pitch) else continue
    placement = Placement { written, string, fret }
    if ringing.all(held => can_hold_both(held, placement, reach)) {
      found.push(Move { at, placement, ringing: copy ringing })
    }
  }

  found.sort_by(
    move => (-(move.placement.fret - note.fret).abs(), move.placement.string == note.string)
  )
  found
}

fn can_hold_both(a: Placement, b: Placement, reach: Int) -> Bool {
  a.string != b.string
    and stretch(a.fret, b.fret) <= max(reach, written_stretch(a.written, b.written))
}

// A stretch that one player wrote is taken to be playable. Where a note rings into another
// player's measure, nobody has tried the two together.
fn written_stretch(a: Written, b: Written) -> Int {
  if a.player == b.player { stretch(a.note.fret, b.note.fret) } else { 0 }
}

// An open string needs no finger.
fn stretch(a: Fret, b: Fret) -> Int {
  if a == 0 or b == 0 { 0 } else { (a - b).abs() }
}
