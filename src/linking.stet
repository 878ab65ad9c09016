// Puts the players' links into a section that has been fingered without them, and moves notes to
// keep more. That fingering is always there to fall back on, so no link can cost a song its
// tablature, or put notes out of reach.
import ./effort { Effort }
import ./fingering { Place, Step, on_strings, places_for, trace_back }
import ./passage { Note, Passage }
import ./stretches { Trust, easy_reach, full_reach, stretch }
import ./tuning { StringNumber, Tuning, max_strings }

// How many ways are followed at each note. A run that's played alone has at most one for a string.
const max_ways = 64

// `plain` has to be a fingering of the written notes, in their order.
pub fn with_links(written: [Note], trust: Trust, take plain: Passage, effort: Effort) -> Passage {
  require written.size == plain.notes.size
  proved require every i, note in plain.notes {
    note.sound == written[i].sound and note.link is none
  }

  claim result.tuning == (old plain).tuning and result.length == (old plain).length
  claim result.notes.size == written.size and every i, note in result.notes {
    note.sound == written[i].sound and (note.link is none or note.link == written[i].link)
  }

  if written.all(note => note.link is none) { return plain }
  strings = choose_strings(written, trust, plain, effort)
  moved = on_strings(written, strings, plain.tuning, plain.length).notes
  notes = List.filled_by(written.size, at => Note {
    ..moved[at],
    link: if drops_link(written, moved, at) { none } else { written[at].link },
  })

  Passage(plain.tuning, plain.length, notes) catch _ { panic("the kept links can't be played") }
}

fn drops_link(written: [Note], played: [Note], at: Size) -> Bool {
  link = written[at].link else return false
  from = played[..at].last_where(other => other.string == played[at].string) else return true
  not link.joins(from, played[at])
}

// Notes that ring into each other or may be linked, so that their strings are chosen together. The
// lists have an item for each note.
data Phrase { written: [Note], plain: [Note], held_until: [Int], trust: Trust, tuning: read Tuning }

fn choose_strings(
  written: [Note],
  trust: Trust,
  plain: Passage,
  effort: Effort,
) -> List<StringNumber> {
  held_until = hold_times(written)
  var strings = List<StringNumber>(), free_at = 0
  for at, until in held_until {
    free_at = max(free_at, until)
    if written.get(at + 1) is some(next) and next.sound.start < free_at { continue }

    (first, end) = (strings.size, at + 1)
    phrase = Phrase {
      written: written[first..end],
      plain: plain.notes[first..end],
      held_until: held_until[first..end],
      trust,
      tuning: plain.tuning,
    }

    if phrase.drops_a_link() and (effort == :thorough or phrase.is_lone_run()) {
      strings.append(phrase.search())
    } else {
      for note in phrase.plain { strings.push(note.string) }
    }
  }

  strings
}

// A note matters until it ends, or for a tick longer if a link may start at it.
fn hold_times(written: [Note]) -> List<Int> {
  origins = Set.of(written.filter_map(note => {
    note.link.map(link => (Int(note.sound.start), Int(link.from_pitch), link.from_bend))
  }))

  written.map(note => {
    sound = note.sound
    sound.end + (if origins.has((sound.end, sound.pitch, sound.bend)) { 1 } else { 0 })
  })
}

fn Phrase.drops_a_link(self) -> Bool {
  any at in 0..@plain.size { drops_link(@written, @plain, at) }
}

fn Phrase.is_lone_run(self) -> Bool {
  every at in 1..@plain.size { @plain[at - 1].sound.end <= @plain[at].sound.start }
}

// For each string, the index of the note that still matters there, and its fret.
data Held { at: u16, fret: u8 }
type Grip = [Held?; max_strings]
const no_grip: Grip = [none; max_strings]

// A way to play a phrase as far as some note. `strain` adds up the frets beyond an easy reach.
data Way { grip: Grip = no_grip, links: Int = 0, strain: Int = 0, step: Step = Step {} }

// Finds the fingering with the most links and then the least strain, a note at a time.
fn Phrase.search(self) -> List<StringNumber> {
  var ways: List<Way> = [Way {}], plain_grip = no_grip, steps = List<List<Step>>()
  for at, plain in @plain {
    var longer = List<Way>()
    places = places_for(@written[at], @tuning)
    for previous, way in ways {
      for place in places {
        strain = @strain_at(at, place, way.grip) else continue
        longer.push(Way {
          grip: @next_grip(at, place, way.grip),
          links: way.links + (if @is_linked(at, place, way.grip) { 1 } else { 0 }),
          strain: way.strain + strain,
          step: Step { string: place.string, previous: u16(previous) },
        })
      }
    }

    plain_grip =
      @next_grip(at, Place { string: u8(plain.string), fret: u8(plain.fret) }, plain_grip)
    ways = best_ways(longer, plain_grip)
    steps.push(ways.map(way => way.step))
  }

  trace_back(steps)
}

// The plain fingering's grip is always followed, since it's known to reach the end of the phrase.
fn best_ways(take ways: List<Way>, plain_grip: Grip) -> List<Way> {
  ways.sort_by(way => (-way.links, way.strain))
  var seen = Set<Grip>()
  ways.retain(way => (seen.size < max_ways or way.grip == plain_grip) and seen.add(way.grip))
  ways
}

// Returns none if the string is in use, or if a ringing note is beyond a full reach, and further
// away than is trusted or than it is in the plain fingering.
fn Phrase.strain_at(self, at: Size, place: Place, grip: Grip) -> Int? {
  var strain = 0
  for index, slot in grip {
    held = slot else continue
    if @plain[held.at].sound.end <= @plain[at].sound.start { continue }
    if index + 1 == place.string { return none }

    frets = stretch(held.fret, place.fret)
    if frets <= easy_reach { continue }

    trusted = @trust.allowed_stretch(@written[held.at], @written[at])
    if frets > max(max(full_reach, trusted), stretch(@plain[held.at].fret, @plain[at].fret)) {
      return none
    }

    strain += max(frets - max(easy_reach, trusted), 0)
  }

  strain
}

fn Phrase.is_linked(self, at: Size, place: Place, grip: Grip) -> Bool {
  link = @written[at].link else return false
  held = grip[place.string - 1] else return false
  link.joins(
    Note { sound: @plain[held.at].sound, string: place.string, fret: held.fret },
    Note { sound: @plain[at].sound, string: place.string, fret: place.fret },
  )
}

fn Phrase.next_grip(self, at: Size, place: Place, grip: Grip) -> Grip {
  next_start = @plain.get(at + 1)?.sound.start else return no_grip
  var next = grip
  next[place.string - 1] = Held { at: u16(at), fret: place.fret }
  for edit slot in next {
    if slot is some(held) and @held_until[held.at] <= next_start { slot = none }
  }

  next
}
