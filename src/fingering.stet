// Fits notes from any players' tunings onto one guitar.
import ./passage { Note, Passage, Ticks }
import ./stretches { Trust, easy_reach, full_reach, stretch }
import ./tuning { StringNumber, Tuning, max_fret, max_strings }

// No fingering gets past this note, since it's out of range or has no string left.
pub data Unplayable { note: Note }

// Stretches the hand as little as it can, and then keeps each note near the fret where it was
// written. The notes have to be in order of their starts, and end within `length`.
pub fn refinger(written: [Note], trust: Trust, tuning: Tuning, length: Ticks) -> Passage {
  claim if succeeds { result.tuning == tuning and result.length == length }
  claim if succeeds {
    result.notes.size == written.size and every i in 0..written.size {
      result.notes[i].sound == written[i].sound and result.notes[i].link is none
    }
  }

  strings = choose_strings(written, phrase => least_stretch(phrase, trust, tuning))
  on_strings(written, strings, tuning, length)
}

// Finds some fingering, however it stretches the hand. The notes have to be as for `refinger`, and
// it fails at the first that no fingering gets past.
pub fn finger_anyhow(notes: [Note], tuning: Tuning, length: Ticks) -> Passage {
  claim if succeeds { result.tuning == tuning and result.notes.size == notes.size }
  claim if succeeds {
    every i in 0..notes.size { result.notes[i].sound == notes[i].sound }
  }

  strings = choose_strings(notes, phrase => any_stretch(phrase, tuning))
  on_strings(notes, strings, tuning, length)
}

pub fn on_strings(
  written: [Note],
  strings: [StringNumber],
  tuning: Tuning,
  length: Ticks,
) -> Passage {
  claim result.tuning == tuning and result.length == length
  claim result.notes.size == written.size and every i in 0..written.size {
    result.notes[i].sound == written[i].sound and result.notes[i].link is none
  }

  var notes = List<Note>()
  for at, note in written {
    sound = note.sound
    fret = tuning.fret_for(strings[at], sound.pitch) else panic("a string can't reach its note")
    notes.push(Note { sound, string: strings[at], fret })
  }

  Passage(tuning, length, notes) catch _ { panic("the chosen strings can't be played") }
}

// A phrase ends where nothing is ringing, so its strings can be chosen by themselves.
fn choose_strings(
  written: [Note],
  choose: fn([Note]) -> List<StringNumber> fails Unplayable,
) -> List<StringNumber> {
  var strings = List<StringNumber>(), silent_at = 0
  for at, note in written {
    silent_at = max(silent_at, note.sound.end)
    if written.get(at + 1) is some(next) and next.sound.start < silent_at { continue }
    strings.append(choose(written[strings.size..at + 1]))
  }

  strings
}

// A search allows no stretch beyond `reach`, and follows just the best `max_ways` at each note.
data Limits { reach: Int, max_ways: Int = Int.max_value() }

// The first that works is used. Each reach is tried quickly, and then in full, so that a wider one
// is only used if it has to be. Within the easy reach nothing is strained, so any way is as good.
const attempts = [
  Limits { reach: easy_reach, max_ways: 2 },
  Limits { reach: easy_reach },
  Limits { reach: full_reach, max_ways: 64 },
  Limits { reach: full_reach },
  Limits { reach: max_fret, max_ways: 64 },
]

fn least_stretch(phrase: [Note], trust: Trust, tuning: Tuning) -> List<StringNumber> {
  // The search would only find this out by trying every fingering of the notes before it.
  for note in phrase {
    if places_for(note, tuning).is_empty() { fail Unplayable { note } }
  }

  for limits in attempts {
    return search(phrase, trust, tuning, limits) catch _ { continue }
  }

  search(phrase, trust, tuning, Limits { reach: max_fret })
}

fn any_stretch(phrase: [Note], tuning: Tuning) -> List<StringNumber> {
  // A note that's out of range only counts once those before it are known to fit.
  in_range = phrase.find_where(note => places_for(note, tuning).is_empty()) else phrase.size

  // Every stretch is allowed here, so the trust only says which ways are tried first.
  (notes, trust) = (phrase[..in_range], Trust.written_frets)
  strings = search(notes, trust, tuning, Limits { reach: max_fret, max_ways: 64 }) catch _ {
    search(notes, trust, tuning, Limits { reach: max_fret })
  }

  if phrase.get(in_range) is some(note) { fail Unplayable { note } }
  strings
}

// The numbers here and in `Step` are small because a search can hold millions of them.
pub data Place { string: u8 = 0, fret: u8 = 0 }

// Returns the places that sound this note, with the nearest to how it was written first.
pub fn places_for(note: Note, tuning: Tuning) -> List<Place> {
  var found = List<Place>()
  for string in reverse 1..=tuning.string_count() {
    fret = tuning.fret_for(string, note.sound.pitch) else continue
    if fret == 0 and note.sound.bend is not none { continue }
    found.push(Place { string: u8(string), fret: u8(fret) })
  }

  found.sort_by(place => ((Int(place.fret) - note.fret).abs(), place.string != note.string))
  found
}

// The frets by which pairs of notes are too far apart. Any beyond the full reach outweigh the rest.
data Strain { beyond_full: Int = 0, beyond_easy: Int = 0 }
Strain is Ordered

// The places of the notes that are ringing, in the order that they started. The rest are blank.
type Grip = [Place; max_strings]
const no_grip: Grip = [Place {}; max_strings]

// A note's string, and which of the ways before it this one continues. Eight strings have at most
// 8! = 40,320 grips.
pub data Step { string: u8 = 0, previous: u16 = 0 }

// A way to play a phrase as far as some note.
data Way { grip: Grip = no_grip, strain: Strain = Strain {}, step: Step = Step {} }

// Finds the fingering with the least strain, a note at a time.
fn search(phrase: [Note], trust: Trust, tuning: Tuning, limits: Limits) -> List<StringNumber> {
  var ways: List<Way> = [Way {}], ringing = List<Note>(), steps = List<List<Step>>()
  for at, note in phrase {
    trusted_stretches = ringing.map(held => trust.allowed_stretch(held, note))
    next_start = phrase.get(at + 1)?.sound.start else Int.max_value()
    ringing.push(note)
    rings_on = ringing.map(held => held.sound.end > next_start)
    ringing.retain(held => held.sound.end > next_start)

    var longer = List<Way>()
    places = places_for(note, tuning)
    for previous, way in ways {
      for place in places {
        strain = way.strain_with(place, trusted_stretches, limits.reach) else continue
        step = Step { string: place.string, previous: u16(previous) }
        longer.push(Way { grip: next_grip(way.grip, place, rings_on), strain, step })
      }
    }

    if longer.is_empty() { fail Unplayable { note } }
    ways = best_ways(longer, limits.max_ways)
    steps.push(ways.map(way => way.step))
  }

  trace_back(steps)
}

// What can follow depends only on the grip, so just the best way to each is kept. The sort is
// stable, so a tie goes to the way whose earlier notes are nearer to how they were written.
fn best_ways(take ways: List<Way>, max_ways: Int) -> List<Way> {
  ways.sort_by(way => way.strain)
  var seen = Set<Grip>()
  ways.retain(way => seen.size < max_ways and seen.add(way.grip))
  ways
}

// Returns none if the string is in use, or the place is out of reach. There's a trusted stretch for
// each ringing note.
fn Way.strain_with(self, place: Place, trusted_stretches: [Int], reach: Int) -> Strain? {
  var strain = @strain
  for i, trusted in trusted_stretches {
    frets = stretch(@grip[i].fret, place.fret)
    if @grip[i].string == place.string or frets > max(reach, trusted) { return none }
    strain.beyond_full += max(frets - max(full_reach, trusted), 0)
    strain.beyond_easy += max(frets - max(easy_reach, trusted), 0)
  }

  strain
}

// `rings_on` has an entry for each note in the grip, and then one for the new note.
fn next_grip(grip: Grip, place: Place, rings_on: [Bool]) -> Grip {
  var next = no_grip, count = 0
  for i, is_kept in rings_on {
    if not is_kept { continue }
    next[count] = if i == rings_on.size - 1 { place } else { grip[i] }
    count += 1
  }

  next
}

// Nothing rings after a phrase's last note, so there's just one way to its end.
pub fn trace_back(steps: [List<Step>]) -> List<StringNumber> {
  var strings = List<StringNumber>(), way = 0
  for choices in reverse steps {
    strings.push(choices[way].string)
    way = choices[way].previous
  }

  strings.reversed()
}
