import ./link { Link, LinkKind }
import ./named_tunings { standard }
import ./samples { bent, fretted, note_in, tuned }
import ./section { BeatUnit, Beats }
import ./staff_reader { chords_of, read_staves }
import ./tuning { Fret, StringNumber, Tuning }

test "chords line up, and quick notes don't run together" {
  notes: List<Note> = [
    fretted(6, 0),
    fretted(2, 10),
    fretted(1, 1, 960, 10),
    fretted(1, 2, 970),
    fretted(3, 7, 2400),
  ]
  expected = """
    E4 |-------------1-2---------|-------------------------|
    B3 |-10----------------------|-------------------------|
    G3 |-------------------------|-------7-----------------|
    D3 |-------------------------|-------------------------|
    A2 |-------------------------|-------------------------|
    E2 |-0-----------------------|-------------------------|
    """

  expect draw(Passage(tuned(standard), 3840, notes), Shape { measures: 2 }) == "{expected}\n\n"
}

fn reached(kind: LinkKind, from: Note, to: Note) -> Note {
  (from_pitch, from_bend) = (u8(from.sound.pitch), from.sound.bend)
  Note { ..to, link: Link { kind, from_pitch, from_bend, had_open_string: false } }
}

test "a chord's frets line up after its marks, and a mark never touches the note before" {
  (high, low) = (bent(fretted(1, 9, 0, 10), 3), fretted(3, 5, 0, 10))
  hammered = reached(:hammer, low, fretted(3, 12, 10, 470))
  notes: List<Note> = [
    high,
    low,
    reached(:pull, high, fretted(1, 7, 10)),
    fretted(2, 8, 10),
    hammered,
    reached(:slide, hammered, fretted(3, 2, 480)),
  ]

  expect draw(Passage(tuned(standard), 1920, notes), Shape { measures: 1 }).lines()[..3] == [
    `E4 |-9b12-p7-----------------|`,
    `B3 |-------8-----------------|`,
    `G3 |-5----h12-\2-------------|`,
  ]
}

test "a long section wraps between measures" {
  shape = Shape { measures: 7 }
  page = draw(Passage(tuned(standard), shape.ticks(), []), shape)
  expect page.lines().filter(line => line.starts_with("E4")).map(line => line.count("|") - 1)
    == [3, 3, 1]
}

type Count = Int where 1 <= it <= 6

// Each note comes a drawn number of ticks after the last, so many are in a chord or a column.
test "the text has every string and fret, in order and in its measure" (
  tuning: Tuning,
  measures: Count,
  beats: Beats,
  beat_unit: BeatUnit,
  drawn: List<(u8, StringNumber, Fret)>,
) {
  (shape, bar) = (Shape { measures, beats, beat_unit }, 1920 * beats / beat_unit)
  var notes = List<Note>(), start = 0
  for (gap, any_string, fret) in drawn {
    string = (any_string - 1) % tuning.string_count() + 1
    start = (start + Int(gap) * gap / 30) % (measures * bar)
    if notes.any(note => note.sound.start == start and note.string == string) { continue }
    notes.push(note_in(tuning, string, fret, start, 1))
  }

  expected = List.filled_by(measures, index => {
    within = notes.filter(note => note.sound.start / bar == index)
    chords_of(within.map(note => (Int(note.sound.start), Int(note.string), "{note.fret}")))
  })

  passage = Passage(tuning, measures * bar, notes.sorted_by(note => note.sound.start))
  expect read_staves(draw(passage, shape), "{tuning}") == expected
}
