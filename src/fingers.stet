// Finds the measures that one hand hasn't enough fingers for. The thumb isn't counted.
import ./passage { Note }
import ./section { Shape }

// A finger that's laid across from one note to the other would stop no string that has to sound
// open or at a lower fret.
fn can_barre(from: Note, to: Note, sounding: [Note]) -> Bool {
  from.fret == to.fret
    and from.string < to.string
    and not sounding.any(other => from.string < other.string < to.string and other.fret < to.fret)
}

// Each finger is counted at the first string that it frets.
fn fingers_needed(sounding: [Note]) -> Int {
  sounding.count(
    note => note.fret > 0 and not sounding.any(from => can_barre(from, note, sounding))
  )
}

spec fn needs_too_many(time: Int, notes: [Note]) -> Bool {
  fingers_needed(notes.filter(note => note.sound.start <= time < note.sound.end)) > 4
}

// The numbers rise, and are just those of the measures where a note starts at such a time.
pub spec fn lists_too_many_fingers(numbers: [Int], notes: [Note], shape: Shape) -> Bool {
  (every i in 1..numbers.size { numbers[i - 1] < numbers[i] })
    and (every note in notes {
      if needs_too_many(note.sound.start, notes) { numbers.has(shape.measure_number(note)) }
    })
    and (every number in numbers {
      any note in notes {
        shape.measure_number(note) == number and needs_too_many(note.sound.start, notes)
      }
    })
}

pub fn measures_with_too_many_fingers(notes: [Note], shape: Shape) -> List<Int> {
  require notes.map(note => note.sound.start).is_sorted()
  claim lists_too_many_fingers(result, notes, shape)

  var numbers = List<Int>(), sounding = List<Note>(), now = 0
  for at, note in notes {
    invariant sounding == notes[..at].filter(held => held.sound.end > now)
    invariant now == if at > 0 { notes[at - 1].sound.start } else { 0 }
    invariant every i in 1..numbers.size { numbers[i - 1] < numbers[i] }
    invariant every number in numbers { at > 0 and number <= shape.measure_number(notes[at - 1]) }

    // No warning is missed, apart from that of a chord which has more notes to come.
    invariant every i in 0..at {
      if needs_too_many(notes[i].sound.start, notes) {
        numbers.has(shape.measure_number(notes[i]))
          or (at < notes.size and notes[at].sound.start == notes[i].sound.start)
      }
    }

    // And none is false.
    invariant every number in numbers {
      any other in notes {
        shape.measure_number(other) == number and needs_too_many(other.sound.start, notes)
      }
    }

    proof rings_on(notes[..at], now, note.sound.start)
    now = note.sound.start
    sounding.retain(held => held.sound.end > now)
    sounding.push(note)
    prove sounding == notes[..at + 1].filter(held => held.sound.end > now)
    if notes.get(at + 1)?.sound.start == now { continue }

    proof all_have_started(notes, at + 1, now)
    number = shape.measure_number(note)
    if numbers.last() != number and fingers_needed(sounding) > 4 { numbers.push(number) }
  }

  numbers
}

proof fn rings_on(notes: [Note], earlier: Int, now: Int) {
  require earlier <= now
  claim identical(
    notes.filter(note => note.sound.end > earlier).filter(note => note.sound.end > now),
    notes.filter(note => note.sound.end > now),
  )
}

proof fn all_have_started(notes: [Note], count: Int, now: Int) {
  require 0 <= count <= notes.size
  require every i, note in notes { (note.sound.start <= now) == (i < count) }
  claim identical(
    notes[..count].filter(note => note.sound.end > now),
    notes.filter(note => note.sound.start <= now < note.sound.end),
  )
}
