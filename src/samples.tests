// Notes, sections and songs for the tests that call the code directly.
import json
import ./agreed_section { AgreedSection }
import ./drawn_songs { DrawnSection, DrawnSong, Take }
import ./joining { AgreedSong }
import ./movement { Playing }
import ./named_tunings { standard }
import ./notation { SentVersion }
import ./passage { Bend, Note, Passage, Sound, Ticks }
import ./section { Section, Shape }
import ./tuning { Fret, StringNumber, Tuning }

pub fn tuned(names: Str) -> Tuning { Tuning.read(names) else panic("that isn't a tuning") }

pub fn note_in(
  tuning: Tuning,
  string: StringNumber,
  fret: Fret,
  start: Ticks = 0,
  length: Ticks = 480,
) -> Note {
  pitch = tuning.pitch_at(string, fret) else panic("the tuning has no such string")
  Note { sound: Sound { start, end: start + length, pitch }, string, fret }
}

// A note in standard tuning.
pub fn fretted(string: StringNumber, fret: Fret, start: Ticks = 0, length: Ticks = 480) -> Note {
  note_in(tuned(standard), string, fret, start, length)
}

pub fn bent(note: Note, bend: Bend) -> Note { Note { ..note, sound: Sound { ..note.sound, bend } } }

// Submits a version in standard tuning that has one note in each measure, as (string, fret).
pub fn submit_melody(edit section: Section, player: Str, melody: [(StringNumber, Fret)]) {
  notes = List.filled_by(
    melody.size,
    i => fretted(melody[i].0, melody[i].1, i * section.shape.measure_ticks()),
  )
  section.submit(player, Passage(tuned(standard), section.shape.ticks(), notes))
}

pub fn agreed(section: Section) -> AgreedSection {
  measures = section.agreements() else panic("a measure is still open")
  AgreedSection { name: "verse", shape: section.shape, measures }
}

// An order with no short repeats.
pub fn whole(pieces: [Int]) -> List<Playing> { pieces.map(piece => Playing { piece }) }

pub fn shape_of(drawn: DrawnSection) -> Shape {
  Shape { measures: drawn.agreed.size, beats: drawn.beats, beat_unit: drawn.beat_unit }
}

pub fn passage_of(version: [Take], drawn: DrawnSection) -> Passage {
  json.decode<SentVersion>(drawn.version_json(version)).to_passage(shape_of(drawn))
}

pub fn submitted(drawn: DrawnSection) -> AgreedSection {
  var section = Section(shape_of(drawn))
  for version in drawn.versions {
    section.submit(version[0].player, passage_of(version, drawn))
  }

  agreed(section)
}

pub fn submitted_song(drawn: DrawnSong) -> AgreedSong {
  AgreedSong {
    sections: drawn.sections.map(section => submitted(section)),
    order: drawn.order.map(turn => Playing { piece: turn.index, stops_after: turn.stops_after }),
  }
}

// A low G rings through all three measures. Two short repeats come before the whole one.
pub fn drone_song() -> AgreedSong {
  var drone = Section(Shape { measures: 3 })
  notes: List<Note> = [fretted(6, 3, 0, 5760), fretted(1, 3, 1440), fretted(1, 5, 1920)]
  for player in ["ann", "bo"] { drone.submit(player, Passage(tuned(standard), 5760, notes)) }
  order: List<Playing> = [
    Playing { piece: 0, stops_after: 1 },
    Playing { piece: 0, stops_after: 2 },
    Playing { piece: 0 },
  ]

  AgreedSong { sections: [agreed(drone)], order }
}
