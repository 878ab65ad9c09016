// Finds the notes in an arranged section that no hand can reach.
import ./agreed_section { AgreedSection }
import ./passage { Note }
import ./stretches { frets_apart, is_too_far, is_written_twice }

// The later note starts while the earlier one sounds, over 5 frets away, and no two players wrote
// that.
spec fn is_out_of_reach(earlier: Note, later: Note, section: AgreedSection) -> Bool {
  earlier.sound.start <= later.sound.start < earlier.sound.end
    and frets_apart(earlier, later) > 5
    and not is_written_twice(earlier, later, section)
}

proof fn either_way_round(a: Note, b: Note, section: AgreedSection) {
  claim is_written_twice(a, b, section) == is_written_twice(b, a, section)
}

spec fn needs_warning(note: Note, notes: [Note], section: AgreedSection) -> Bool {
  any earlier in notes { is_out_of_reach(earlier, note, section) }
}

// The numbers rise, and are just those of the measures where the later note of such a pair starts.
pub spec fn lists_out_of_reach(numbers: [Int], notes: [Note], section: AgreedSection) -> Bool {
  (every i in 1..numbers.size { numbers[i - 1] < numbers[i] })
    and (every note in notes {
      if needs_warning(note, notes, section) { numbers.has(section.shape.measure_number(note)) }
    })
    and (every number in numbers {
      any note in notes {
        section.shape.measure_number(note) == number and needs_warning(note, notes, section)
      }
    })
}

pub fn measures_out_of_reach(notes: [Note], section: AgreedSection) -> List<Int> {
  require notes.map(note => note.sound.start).is_sorted()
  claim lists_out_of_reach(result, notes, section)

  var numbers = List<Int>(), ringing = List<Note>()
  for at, note in notes {
    invariant every held in ringing { notes[..at].has(held) }
    invariant every i in 0..at {
      ringing.has(notes[i]) or notes[i].sound.end <= notes[at - 1].sound.start
    }

    invariant every i in 1..numbers.size { numbers[i - 1] < numbers[i] }
    invariant every number in numbers {
      at > 0 and number <= section.shape.measure_number(notes[at - 1])
    }

    // No warning is missed so far.
    invariant every j in 0..at {
      every i in 0..at {
        if is_out_of_reach(notes[i], notes[j], section) {
          numbers.has(section.shape.measure_number(notes[j]))
        }
      }
    }

    // And none is false.
    invariant every number in numbers {
      any later in notes {
        section.shape.measure_number(later) == number and needs_warning(later, notes, section)
      }
    }

    ringing.retain(held => held.sound.end > note.sound.start)
    number = section.shape.measure_number(note)
    if numbers.last() != number and ringing.any(held => is_too_far(held, note, section)) {
      prove needs_warning(note, notes, section)
      numbers.push(number)
    }

    prove every i in 0..at {
      if is_out_of_reach(notes[i], note, section) { numbers.has(number) }
    }

    prove every i in 0..at {
      if is_out_of_reach(note, notes[i], section) { is_out_of_reach(notes[i], note, section) }
    } by {
      either_way_round(note, notes[i], section)
    }

    ringing.push(note)
  }

  numbers
}
