// Finds the links that an arranged section leaves out. `players` says whose reading of each measure
// was picked.
import ./agreed_section { AgreedSection }
import ./link { Link }
import ./passage { Note, Sound }

// Each link is on a note that a picked reading has, with that very link.
pub spec fn has_only_picked_links(notes: [Note], players: [Text], section: AgreedSection) -> Bool {
  every note in notes {
    note.link is none or any i, agreement in section.measures {
      players.get(i) is some(player)
        and agreement.reading_by(player) is some(picked)
        and any written in picked.notes {
          written.sound == note.sound and written.link == note.link
        }
    }
  }
}

// The measure at this index has all of its picked reading's links, one for one.
spec fn has_every_link(index: Int, notes: [Note], players: [Text], section: AgreedSection) -> Bool {
  players.get(index) is some(player)
    and section.measures.get(index)?.reading_by(player) is some(picked)
    and picked.notes.filter(note => note.link is not none).map(note => (note.sound, note.link))
      == notes
        .filter(note => note.link is not none)
        .filter(note => section.shape.measure_number(note) == index + 1)
        .map(note => (note.sound, note.link))
}

// The numbers rise, and are just those of the measures that lack a link.
pub spec fn lists_dropped_links(
  numbers: [Int],
  notes: [Note],
  players: [Text],
  section: AgreedSection,
) -> Bool {
  (every i in 1..numbers.size { numbers[i - 1] < numbers[i] })
    and (every number in numbers { 1 <= number <= section.measures.size })
    and (every i in 0..section.measures.size {
      numbers.has(i + 1) == not has_every_link(i, notes, players, section)
    })
}

// This goes by the section's own readings, so it also finds a link that went with a doubling.
pub fn measures_with_dropped_links(
  notes: [Note],
  players: [Text],
  section: AgreedSection,
) -> List<Int> {
  claim lists_dropped_links(result, notes, players, section)

  var numbers = List<Int>()
  served = linked(notes)
  for index, agreement in section.measures {
    invariant every i in 1..numbers.size { numbers[i - 1] < numbers[i] }
    invariant every number in numbers { 1 <= number <= index }
    invariant every i in 0..index {
      numbers.has(i + 1) == not has_every_link(i, notes, players, section)
    }

    picked = agreement.reading_by(players[index]) else panic("a picked reading wasn't agreed")
    if links_of(section.shape.notes_in(index, served)) != links_of(linked(picked.notes)) {
      numbers.push(index + 1)
    }
  }

  numbers
}

fn linked(notes: [Note]) -> List<Note> { notes.filter(note => note.link is not none) }
fn links_of(notes: [Note]) -> List<(Sound, Link?)> { notes.map(note => (note.sound, note.link)) }
