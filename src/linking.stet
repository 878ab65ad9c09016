// Puts the players' links into a section that has been fingered without them, and moves notes to
// keep more. That fingering is always there to fall back on, so no link can cost a song its
// tablature, or put notes out of reach. phrases.stet says how the two searches differ.
import ./effort { Effort }
import ./passage { Note, Passage }
import ./phrases { Place, Step, on_strings, phrase_bounds, places_for, trace_back }
import ./stretches { Trust, easy_reach, full_reach, stretch }
import ./tuning { StringNumber, Tuning, max_strings }

// How many ways are followed at each note. A run that's played alone has at most one for a string.
const max_linked_ways = 64

// `plain` has to be a fingering of the written notes, in their order.
pub fn with_links(written: [Note], trust: Trust, take plain: Passage, effort: Effort) -> Passage {
  require written.size == plain.notes.size
  proved require every i, note in plain.notes {
    note.sound == written[i].sound and note.link is none
  }

  claim result.tuning == (old plain).tuning and result.length == (old plain).length
  claim result.notes.size == written.size and every i, note in result.notes {
    note.sound == written[i].sound and (note.link is none or note.link == written[i].link)
  }

  if written.all(note => note.link is none) { return plain }
  strings = strings_for_links(written, trust, plain, effort)
  moved = on_strings(written, strings, plain.tuning, plain.length).notes
  notes = List.filled_by(written.size, at => Note {
    ..moved[at],
    link: if drops_link(written, moved, at) { none } else { written[at].link },
  })

  Passage(plain.tuning, plain.length, notes) catch _ { panic("the kept links can't be played") }
}

fn drops_link(written: [Note], played: [Note], at: Size) -> Bool {
  link = written[at].link else return false
  from = played[..at].last_where(other => other.string == played[at].string) else return true
  not link.joins(from, played[at])
}

// Notes that ring into each other or may be linked, so that their strings are chosen together. The
// lists have an item for each note.
data LinkedPhrase {
  written: [Note],
  plain: [Note],
  held_until: [Int],
  trust: Trust,
  tuning: read Tuning,
}

fn strings_for_links(
  written: [Note],
  trust: Trust,
  plain: Passage,
  effort: Effort,
) -> List<StringNumber> {
  held_until = hold_times(written)
  var strings = List<StringNumber>()
  for (first, end) in phrase_bounds(written, at => held_until[at]) {
    phrase = LinkedPhrase {
      written: written[first..end],
      plain: plain.notes[first..end],
      held_until: held_until[first..end],
      trust,
      tuning: plain.tuning,
    }

    if phrase.drops_a_link() and (effort == :thorough or phrase.is_lone_run()) {
      strings.append(phrase.search_for_links())
    } else {
      for note in phrase.plain { strings.push(note.string) }
    }
  }

  strings
}

// A note matters until it ends, or for a tick longer if a link may start at it.
fn hold_times(written: [Note]) -> List<Int> {
  origins = Set.of(written.filter_map(note => {
    note.link.map(link => (Int(note.sound.start), Int(link.from_pitch), link.from_bend))
  }))

  written.map(note => {
    sound = note.sound
    sound.end + (if origins.has((sound.end, sound.pitch, sound.bend)) { 1 } else { 0 })
  })
}

fn LinkedPhrase.drops_a_link(self) -> Bool {
  any at in 0..@plain.size { drops_link(@written, @plain, at) }
}

fn LinkedPhrase.is_lone_run(self) -> Bool {
  every at in 1..@plain.size { @plain[at - 1].sound.end <= @plain[at].sound.start }
}

// For each string, the index of the note that still matters there, and its fret.
data Held { at: u16, fret: u8 }
type HeldStrings = [Held?; max_strings]
const none_held: HeldStrings = [none; max_strings]

// A way to play a phrase as far as some note. `strain` adds up the frets beyond an easy reach.
data LinkedWay {
  holding: HeldStrings = none_held,
  links: Int = 0,
  strain: Int = 0,
  step: Step = Step {},
}

// Finds the fingering with the most links and then the least strain, a note at a time.
fn LinkedPhrase.search_for_links(self) -> List<StringNumber> {
  var ways: List<LinkedWay> = [LinkedWay {}], plain_holding = none_held, steps = List<List<Step>>()
  for at, plain in @plain {
    var longer = List<LinkedWay>()
    places = places_for(@written[at], @tuning)
    for previous, way in ways {
      for place in places {
        strain = @strain_at(at, place, way.holding) else continue
        longer.push(LinkedWay {
          holding: @still_held(at, place, way.holding),
          links: way.links + (if @is_linked(at, place, way.holding) { 1 } else { 0 }),
          strain: way.strain + strain,
          step: Step { string: place.string, previous: u16(previous) },
        })
      }
    }

    plain_holding =
      @still_held(at, Place { string: u8(plain.string), fret: u8(plain.fret) }, plain_holding)
    ways = most_linked(longer, plain_holding)
    steps.push(ways.map(way => way.step))
  }

  trace_back(steps)
}

// The plain fingering's state is always followed, since it's known to reach the end of the phrase.
fn most_linked(take ways: List<LinkedWay>, plain_holding: HeldStrings) -> List<LinkedWay> {
  ways.sort_by(way => (-way.links, way.strain))
  var seen = Set<HeldStrings>()
  ways.retain(
    way => (seen.size < max_linked_ways or way.holding == plain_holding) and seen.add(way.holding)
  )
  ways
}

// Returns none if the string is in use, or if a ringing note is beyond a full reach, and further
// away than is trusted or than it is in the plain fingering.
fn LinkedPhrase.strain_at(self, at: Size, place: Place, holding: HeldStrings) -> Int? {
  var strain = 0
  for index, slot in holding {
    held = slot else continue
    if @plain[held.at].sound.end <= @plain[at].sound.start { continue }
    if index + 1 == place.string { return none }

    frets = stretch(held.fret, place.fret)
    if frets <= easy_reach { continue }

    trusted = @trust.allowed_stretch(@written[held.at], @written[at])
    if frets > max(max(full_reach, trusted), stretch(@plain[held.at].fret, @plain[at].fret)) {
      return none
    }

    strain += max(frets - max(easy_reach, trusted), 0)
  }

  strain
}

fn LinkedPhrase.is_linked(self, at: Size, place: Place, holding: HeldStrings) -> Bool {
  link = @written[at].link else return false
  held = holding[place.string - 1] else return false
  link.joins(
    Note { sound: @plain[held.at].sound, string: place.string, fret: held.fret },
    Note { sound: @plain[at].sound, string: place.string, fret: place.fret },
  )
}

fn LinkedPhrase.still_held(self, at: Size, place: Place, holding: HeldStrings) -> HeldStrings {
  next_start = @plain.get(at + 1)?.sound.start else return none_held
  var next = holding
  next[place.string - 1] = Held { at: u16(at), fret: place.fret }
  for edit slot in next {
    if slot is some(held) and @held_until[held.at] <= next_start { slot = none }
  }

  next
}
