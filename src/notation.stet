// Notes as the API has them, where time counts from the start of each measure.
import error
import json { Json }
import ./link { Link, LinkKind }
import ./passage { Bend, FlawedNote, Note, Passage, Sound, Ticks, max_bend, max_ticks }
import ./section { MeasureNumber, Shape }
import ./tuning { Fret, StringNumber, Tuning, parse_pitch, pitch_name }

const max_notes_per_measure = 192

// These are plain Ints, since a refusal would otherwise give the range of the type beneath.
type NoteLength = Int where 1 <= it <= max_ticks
type SentBend = Int where 1 <= it <= max_bend

// `pitch` and `link` are read as text, so that the refusal of an unknown one can name its measure.
pub data SentNote {
  tick: Ticks,
  length: NoteLength,
  pitch: Text? = none,
  string: StringNumber,
  fret: Fret,
  bend: SentBend? = none,
  link: Text? = none,
}

type SentNotes = List<SentNote> where it.size <= max_notes_per_measure

pub data SentMeasure { number: MeasureNumber, notes: SentNotes }
pub data SentVersion { tuning: Tuning, measures: List<SentMeasure> }
pub SentVersion is Json

// Any pitch that it names is the one that its string and fret sound, before a bend.
spec fn SentNote.names_its_pitch_in(self, tuning: Tuning) -> Bool {
  if @pitch is some(name) { parse_pitch(name) == tuning.pitch_at(@string, @fret) }
}

// The note that's heard when this is played in the measure with this number.
spec fn SentNote.is_heard_as(self, note: Note, number: Int, tuning: Tuning, shape: Shape) -> Bool {
  note.sound.start == (number - 1) * shape.measure_ticks() + @tick
    and @tick < shape.measure_ticks()
    and note.sound.end == note.sound.start + @length
    and tuning.pitch_at(@string, @fret) == note.sound.pitch
    and @names_its_pitch_in(tuning)
    and note.sound.bend.map(bend => Int(bend)) == @bend
    and note.string == @string
    and note.fret == @fret
}

// The note has this link, which remembers whether it was written with an open string.
spec fn SentNote.is_linked_as(self, note: Note) -> Bool {
  match (@link, note.link) {
    (none, none) => true
    (some(name), some(link)) => LinkKind.from_name(name) == link.kind
      and link.had_open_string == (@fret == 0 or note.sound.pitch - @fret == link.from_pitch)
    else => false
  }
}

spec fn SentNote.is_played_as(self, note: Note, number: Int, tuning: Tuning, shape: Shape) -> Bool {
  opaque
  @is_heard_as(note, number, tuning, shape) and @is_linked_as(note)
}

// The sound that ends on each string at each time.
type Endings = Map<(Int, Int), Sound>

// Works out each note's pitch. Fails with a 400 if the version can't be played as it's written.
pub fn SentVersion.to_passage(self, shape: Shape) -> Passage {
  claim if succeeds { result.tuning == @tuning and result.length == shape.ticks() }

  // No note that was sent is lost or changed, and none is made up.
  claim if succeeds {
    result.notes.size == @measures.sum(measure => measure.notes.size)
  }

  claim if succeeds {
    every measure in @measures {
      every sent in measure.notes {
        any note in result.notes { sent.is_played_as(note, measure.number, @tuning, shape) }
      }
    }
  }

  claim if succeeds {
    every note in result.notes {
      any measure in @measures {
        any sent in measure.notes { sent.is_played_as(note, measure.number, @tuning, shape) }
      }
    }
  }

  var notes = List<Note>()
  endings = @endings(shape)
  for measure in @measures {
    for sent in measure.notes {
      notes.push(sent.to_linked_note(measure.number, @tuning, shape, endings))
    }
  }

  // A doubling that's played once keeps its first note, so one with a link goes first.
  notes.sort_by(note => (note.sound.start, note.sound.pitch, note.link is none))
  Passage(@tuning, shape.ticks(), notes) catch FlawedNote { note, flaw } {
    number = shape.measure_number(note)
    match flaw {
      :string_in_use =>
        fail error.bad_request("measure {number} has two notes at once on string {note.string}")
      :bent_open_string => fail error.bad_request("measure {number} bends an open string")
      :broken_link => fail error.bad_request("measure {number} has a link that its frets don't fit")
      :wrong_pitch | :rings_too_long => panic("to_note let a bad note through")
    }
  }
}

fn SentVersion.endings(self, shape: Shape) -> Endings {
  var endings = Endings()
  for measure in @measures {
    for sent in measure.notes {
      note = sent.to_note(measure.number, @tuning, shape)
      endings[(note.string, note.sound.end)] = note.sound
    }
  }

  endings
}

fn SentNote.to_linked_note(
  self,
  number: MeasureNumber,
  tuning: Tuning,
  shape: Shape,
  endings: Endings,
) -> Note {
  claim if succeeds { @is_played_as(result, number, tuning, shape) }

  note = @to_note(number, tuning, shape)
  name = @link else return note
  kind = LinkKind.from_name(name)
    else fail error.bad_request("measure {number} has a link that isn't hammer, pull or slide")
  from = endings.get((note.string, note.sound.start))
    else fail error.bad_request("measure {number} has a link from no note of this version")

  had_open_string = note.fret == 0 or tuning.pitch_at(note.string, 0) == from.pitch
  link = Link { kind, from_pitch: u8(from.pitch), from_bend: from.bend, had_open_string }
  Note { ..note, link }
}

fn SentNote.to_note(self, number: MeasureNumber, tuning: Tuning, shape: Shape) -> Note {
  claim if succeeds {
    @is_heard_as(result, number, tuning, shape) and result.link is none
  }

  claim succeeds
    == (@tick < shape.measure_ticks()
      and (number - 1) * shape.measure_ticks() + @tick + @length <= shape.ticks()
      and @string <= tuning.string_count()
      and @names_its_pitch_in(tuning))

  start = (number - 1) * shape.measure_ticks() + @tick
  end = start + @length
  error.check(@tick < shape.measure_ticks(), "measure {number} has a note that starts after it")
  error.check(end <= shape.ticks(), "measure {number} has a note that outlasts the section")
  pitch = tuning.pitch_at(@string, @fret)
    else fail error.bad_request("measure {number} uses a string that the tuning doesn't have")

  if @pitch is some(name) and parse_pitch(name) != pitch {
    fail error.bad_request("measure {number} has a pitch that its string and fret don't sound")
  }

  bend: Bend? = if @bend is some(rise) { u8(rise) } else { none }
  Note { sound: Sound { start, end, pitch, bend }, string: @string, fret: @fret }
}

pub data ShownNote {
  tick: Int,
  length: Int,
  pitch: Text,
  string: Int,
  fret: Int,
  bend: Bend? = none,
  link: LinkKind? = none,
}

pub ShownNote is Json

// Each note is shown in its turn, at its time in the measure that it starts in.
pub spec fn shows_all(shown: [ShownNote], notes: [Note], shape: Shape) -> Bool {
  shown.size == notes.size and every i, note in notes {
    (shape.measure_number(note) - 1) * shape.measure_ticks() + shown[i].tick == note.sound.start
      and note.sound.start + shown[i].length == note.sound.end
      and shown[i].pitch == pitch_name(note.sound.pitch)
      and shown[i].string == note.string
      and shown[i].fret == note.fret
      and shown[i].bend == note.sound.bend
      and shown[i].link == note.link?.kind
  }
}

pub fn show_notes(notes: [Note], shape: Shape) -> List<ShownNote> {
  claim shows_all(result, notes, shape)

  notes.map(note => ShownNote {
    tick: note.sound.start % shape.measure_ticks(),
    length: note.sound.end - note.sound.start,
    pitch: pitch_name(note.sound.pitch),
    string: note.string,
    fret: note.fret,
    bend: note.sound.bend,
    link: note.link?.kind,
  })
}
