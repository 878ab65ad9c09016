// What the two searches for strings share. Each cuts its notes into phrases, and goes through a
// phrase a note at a time, keeping just the best way to each state that the strings can be in.
//
// - fingering.stet looks for the least strain, and fails if the notes can't be played. Its state
//   is the notes that are ringing, in the order that they started.
// - linking.stet starts from that fingering, looks for the most links, and can't fail. Its state
//   goes by string, and also has the notes that have just ended, since a link may start at one.
import ./passage { Note, Passage, Ticks }
import ./tuning { StringNumber, Tuning }

// Returns each phrase's first index, and the one after its last. A phrase ends where no note is
// held as the next one starts, so its strings can be chosen by themselves.
pub fn phrase_bounds(notes: [Note], held_until: fn(Size) -> Int) -> List<(Size, Size)> {
  var bounds = List<(Size, Size)>(), first: Size = 0, free_at = 0
  for at in 0..notes.size {
    free_at = max(free_at, held_until(at))
    if notes.get(at + 1) is some(next) and next.sound.start < free_at { continue }
    bounds.push((first, at + 1))
    first = at + 1
  }

  bounds
}

// The numbers here and in `Step` are small because a search can hold millions of them.
pub data Place { string: u8 = 0, fret: u8 = 0 }

// Returns the places that sound this note, with the nearest to how it was written first.
pub fn places_for(note: Note, tuning: Tuning) -> List<Place> {
  var found = List<Place>()
  for string in reverse 1..=tuning.string_count() {
    fret = tuning.fret_for(string, note.sound.pitch) else continue
    if fret == 0 and note.sound.bend is not none { continue }
    found.push(Place { string: u8(string), fret: u8(fret) })
  }

  found.sort_by(place => ((Int(place.fret) - note.fret).abs(), place.string != note.string))
  found
}

// A note's string, and which of the ways before it this one continues. Eight strings have at most
// 8! = 40,320 states.
pub data Step { string: u8 = 0, previous: u16 = 0 }

// Nothing rings after a phrase's last note, so there's just one way to its end.
pub fn trace_back(steps: [List<Step>]) -> List<StringNumber> {
  var strings = List<StringNumber>(), way = 0
  for choices in reverse steps {
    strings.push(choices[way].string)
    way = choices[way].previous
  }

  strings.reversed()
}

// Puts each note on its string, without its link.
pub fn on_strings(
  written: [Note],
  strings: [StringNumber],
  tuning: Tuning,
  length: Ticks,
) -> Passage {
  claim result.tuning == tuning and result.length == length
  claim result.notes.size == written.size and every i in 0..written.size {
    result.notes[i].sound == written[i].sound and result.notes[i].link is none
  }

  var notes = List<Note>()
  for at, note in written {
    sound = note.sound
    fret = tuning.fret_for(strings[at], sound.pitch) else panic("a string can't reach its note")
    notes.push(Note { sound, string: strings[at], fret })
  }

  Passage(tuning, length, notes) catch _ { panic("the chosen strings can't be played") }
}
