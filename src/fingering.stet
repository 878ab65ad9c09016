// Fits notes from any players' tunings onto one guitar.
import ./passage { Note, Passage, Ticks }
import ./tuning { Fret, StringNumber, Tuning, max_fret }

// How many frets apart two notes that sound together may be. The first that works is used.
const reaches = [3, 5, max_fret]

// No fingering gets past this note, since it's out of range or has no string left.
pub data Unplayable { note: Note }

// Keeps each note as near as it can to the fret where it was written. The notes have to be in order
// of their starts, and end within `length`.
pub fn refinger(written: [Note], tuning: Tuning, length: Ticks) -> Passage {
  claim if succeeds { result.tuning == tuning and result.length == length }
  claim if succeeds {
    result.notes.size == written.size
      and every i in 0..written.size { result.notes[i].sound == written[i].sound }
  }

  strings = choose_strings(written, tuning)
  var notes = List<Note>()
  for at, note in written {
    fret =
      tuning.fret_for(strings[at], note.sound.pitch) else panic("a string can't reach its note")
    notes.push(Note { sound: note.sound, string: strings[at], fret })
  }

  Passage(tuning, length, notes) catch _ { panic("the chosen strings can't be played") }
}

// A phrase ends where nothing is ringing, so its strings can be chosen by themselves.
fn choose_strings(written: [Note], tuning: Tuning) -> List<StringNumber> {
  var strings = List<StringNumber>(), silent_at = 0
  for at, note in written {
    silent_at = max(silent_at, note.sound.end)
    if written.get(at + 1) is some(next) and next.sound.start < silent_at { continue }
    strings.append(choose_for_phrase(written[strings.size..at + 1], tuning))
  }

  strings
}

fn choose_for_phrase(phrase: [Note], tuning: Tuning) -> List<StringNumber> {
  // The search would only find this out by trying every fingering of the notes before it.
  for note in phrase {
    if moves(note, 0, [], tuning, max_fret).is_empty() { fail Unplayable { note } }
  }

  for reach in reaches {
    return search(phrase, tuning, reach) catch unplayable {
      if reach == max_fret { fail unplayable }
      continue
    }
  }

  panic("the last reach is the whole neck")
}

data Placement { written: Note, string: StringNumber, fret: Fret }

// A way to play the note at this index, while these earlier ones still ring.
data Move { at: Size, placement: Placement, ringing: List<Placement> }

// A depth-first search that tries the nearest places first. It finds a fingering if there is one.
fn search(phrase: [Note], tuning: Tuning, reach: Int) -> List<StringNumber> {
  var pending = moves(phrase[0], 0, [], tuning, reach)
  var strings = List<StringNumber>(), seen = Set<(Int, List<StringNumber>)>(), furthest = 0
  while pending.pop() is some(move) {
    strings.truncate(move.at)
    strings.push(move.placement.string)
    next = phrase.get(strings.size) else return strings
    furthest = max(furthest, strings.size)

    // What can follow depends only on which strings the ringing notes are on.
    ringing =
      (move.ringing + [move.placement]).filter(held => held.written.sound.end > next.sound.start)
    if seen.add((strings.size, ringing.map(held => held.string))) {
      pending.append(moves(next, strings.size, ringing, tuning, reach))
    }
  }

  fail Unplayable { note: phrase[furthest] }
}

// Returns the ways to play a note, with the best last.
fn moves(note: Note, at: Size, ringing: [Placement], tuning: Tuning, reach: Int) -> List<Move> {
  var found = List<Move>()
  for string in 1..=tuning.string_count() {
    fret = tuning.fret_for(string, note.sound.pitch) else continue
    placement = Placement { written: note, string, fret }
    if ringing.all(held => can_hold_both(held, placement, reach)) {
      found.push(Move { at, placement, ringing: copy ringing })
    }
  }

  found.sort_by(
    move => (-(move.placement.fret - note.fret).abs(), move.placement.string == note.string)
  )
  found
}

// A stretch that was written that way is taken to be playable.
fn can_hold_both(a: Placement, b: Placement, reach: Int) -> Bool {
  a.string != b.string
    and stretch(a.fret, b.fret) <= max(reach, stretch(a.written.fret, b.written.fret))
}

// An open string needs no finger.
fn stretch(a: Fret, b: Fret) -> Int {
  if a == 0 or b == 0 { 0 } else { (a - b).abs() }
}
