// Fits notes from any players' tunings onto one guitar. phrases.stet says how its search differs
// from the one for links.
import ./passage { Note, Passage, Ticks }
import ./phrases { Place, Step, on_strings, phrase_bounds, places_for, trace_back }
import ./stretches { Trust, easy_reach, full_reach, stretch }
import ./tuning { StringNumber, Tuning, max_fret, max_strings }

// No fingering gets past this note, since it's out of range or has no string left.
pub data Unplayable { note: Note }

// Stretches the hand as little as it can, and then keeps each note near the fret where it was
// written. The notes have to be in order of their starts, and end within `length`.
pub fn refinger(written: [Note], trust: Trust, tuning: Tuning, length: Ticks) -> Passage {
  claim if succeeds { result.tuning == tuning and result.length == length }
  claim if succeeds {
    result.notes.size == written.size and every i in 0..written.size {
      result.notes[i].sound == written[i].sound and result.notes[i].link is none
    }
  }

  var strings = List<StringNumber>()
  for (first, end) in ringing_phrases(written) {
    strings.append(least_stretch(written[first..end], trust, tuning))
  }

  on_strings(written, strings, tuning, length)
}

// Finds some fingering, however it stretches the hand. The notes have to be as for `refinger`, and
// it fails at the first that no fingering gets past.
pub fn finger_anyhow(notes: [Note], tuning: Tuning, length: Ticks) -> Passage {
  claim if succeeds { result.tuning == tuning and result.notes.size == notes.size }
  claim if succeeds {
    every i in 0..notes.size { result.notes[i].sound == notes[i].sound }
  }

  var strings = List<StringNumber>()
  for (first, end) in ringing_phrases(notes) {
    strings.append(any_stretch(notes[first..end], tuning))
  }

  on_strings(notes, strings, tuning, length)
}

fn ringing_phrases(notes: [Note]) -> List<(Size, Size)> {
  phrase_bounds(notes, held_until: at => notes[at].sound.end)
}

// A search allows no stretch beyond `reach`, and follows just the best `max_ways` at each note.
data Limits { reach: Int, max_ways: Int = Int.max_value() }

// The first that works is used. Each reach is tried quickly, and then in full, so that a wider one
// is only used if it has to be. Within the easy reach nothing is strained, so any way is as good.
const attempts = [
  Limits { reach: easy_reach, max_ways: 2 },
  Limits { reach: easy_reach },
  Limits { reach: full_reach, max_ways: 64 },
  Limits { reach: full_reach },
  Limits { reach: max_fret, max_ways: 64 },
]

fn least_stretch(phrase: [Note], trust: Trust, tuning: Tuning) -> List<StringNumber> {
  // The search would only find this out by trying every fingering of the notes before it.
  for note in phrase {
    if places_for(note, tuning).is_empty() { fail Unplayable { note } }
  }

  for limits in attempts {
    return search_for_ease(phrase, trust, tuning, limits) catch _ { continue }
  }

  search_for_ease(phrase, trust, tuning, Limits { reach: max_fret })
}

fn any_stretch(phrase: [Note], tuning: Tuning) -> List<StringNumber> {
  // A note that's out of range only counts once those before it are known to fit.
  in_range = phrase.find_where(note => places_for(note, tuning).is_empty()) else phrase.size

  // Every stretch is allowed here, so the trust only says which ways are tried first.
  (notes, trust) = (phrase[..in_range], Trust.written_frets)
  quickly = Limits { reach: max_fret, max_ways: 64 }
  strings = search_for_ease(notes, trust, tuning, quickly) catch _ {
    search_for_ease(notes, trust, tuning, Limits { reach: max_fret })
  }

  if phrase.get(in_range) is some(note) { fail Unplayable { note } }
  strings
}

// The frets by which pairs of notes are too far apart. Any beyond the full reach outweigh the rest.
data Strain { beyond_full: Int = 0, beyond_easy: Int = 0 }
Strain is Ordered

// The places of the notes that are ringing, in the order that they started. The rest are blank.
type RingingPlaces = [Place; max_strings]
const none_ringing: RingingPlaces = [Place {}; max_strings]

// A way to play a phrase as far as some note.
data StrainedWay {
  ringing: RingingPlaces = none_ringing,
  strain: Strain = Strain {},
  step: Step = Step {},
}

// Finds the fingering with the least strain, a note at a time.
fn search_for_ease(
  phrase: [Note],
  trust: Trust,
  tuning: Tuning,
  limits: Limits,
) -> List<StringNumber> {
  var ways: List<StrainedWay> = [StrainedWay {}], steps = List<List<Step>>()
  var ringing_notes = List<Note>()
  for at, note in phrase {
    trusted_stretches = ringing_notes.map(held => trust.allowed_stretch(held, note))
    next_start = phrase.get(at + 1)?.sound.start else Int.max_value()
    ringing_notes.push(note)
    rings_on = ringing_notes.map(held => held.sound.end > next_start)
    ringing_notes.retain(held => held.sound.end > next_start)

    var longer = List<StrainedWay>()
    places = places_for(note, tuning)
    for previous, way in ways {
      for place in places {
        strain = way.strain_with(place, trusted_stretches, limits.reach) else continue
        step = Step { string: place.string, previous: u16(previous) }
        ringing = still_ringing(way.ringing, place, rings_on)
        longer.push(StrainedWay { ringing, strain, step })
      }
    }

    if longer.is_empty() { fail Unplayable { note } }
    ways = least_strained(longer, limits.max_ways)
    steps.push(ways.map(way => way.step))
  }

  trace_back(steps)
}

// What can follow depends only on what rings, so just the best way to each state is kept. The sort
// is stable, so a tie goes to the way whose earlier notes are nearer to how they were written.
fn least_strained(take ways: List<StrainedWay>, max_ways: Int) -> List<StrainedWay> {
  ways.sort_by(way => way.strain)
  var seen = Set<RingingPlaces>()
  ways.retain(way => seen.size < max_ways and seen.add(way.ringing))
  ways
}

// Returns none if the string is in use, or the place is out of reach. There's a trusted stretch for
// each ringing note.
fn StrainedWay.strain_with(self, place: Place, trusted_stretches: [Int], reach: Int) -> Strain? {
  var strain = @strain
  for i, trusted in trusted_stretches {
    frets = stretch(@ringing[i].fret, place.fret)
    if @ringing[i].string == place.string or frets > max(reach, trusted) { return none }
    strain.beyond_full += max(frets - max(full_reach, trusted), 0)
    strain.beyond_easy += max(frets - max(easy_reach, trusted), 0)
  }

  strain
}

// `rings_on` has an entry for each note that was ringing, and then one for the new note.
fn still_ringing(ringing: RingingPlaces, place: Place, rings_on: [Bool]) -> RingingPlaces {
  var next = none_ringing, count = 0
  for i, is_kept in rings_on {
    if not is_kept { continue }
    next[count] = if i == rings_on.size - 1 { place } else { ringing[i] }
    count += 1
  }

  next
}
