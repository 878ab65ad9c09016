import ./samples { fretted, note_in, standard }
import ./staff_reader { chords_of, read_staves }
import ./tuning { Fret, StringNumber, Tuning }
import ./section { BeatUnit, Beats }

test "chords line up, and quick notes don't run together" {
  notes: List<Note> = [
    fretted(6, 0),
    fretted(2, 10),
    fretted(1, 1, 960, 10),
    fretted(1, 2, 970),
    fretted(3, 7, 2400),
  ]
  expected = """
    E4 |-------------1-2---------|-------------------------|
    B3 |-10----------------------|-------------------------|
    G3 |-------------------------|-------7-----------------|
    D3 |-------------------------|-------------------------|
    A2 |-------------------------|-------------------------|
    E2 |-0-----------------------|-------------------------|
    """

  expect draw(Passage(standard(), 3840, notes), Shape { measures: 2 }) == "{expected}\n\n"
}

test "a long section wraps between measures" {
  shape = Shape { measures: 7 }
  page = draw(Passage(standard(), shape.ticks(), []), shape)
  expect page.lines().filter(line => line.starts_with("E4")).map(line => line.count("|") - 1)
    == [3, 3, 1]
}

type Count = Int where 1 <= it <= 6

// Each note comes a drawn number of ticks after the last, so many are in a chord or a column.
test "the text has every string and fret, in order and in its measure" (
  tuning: Tuning,
  measures: Count,
  beats: Beats,
  beat_unit: BeatUnit,
  drawn: List<(u8, StringNumber, Fret)>,
) {
  (shape, bar) = (Shape { measures, beats, beat_unit }, 1920 * beats / beat_unit)
  var notes = List<Note>(), start = 0
  for (gap, any_string, fret) in drawn {
    string = (any_string - 1) % tuning.string_count() + 1
    start = (start + Int(gap) * gap / 30) % (measures * bar)
    if notes.any(note => note.sound.start == start and note.string == string) { continue }
    notes.push(note_in(tuning, string, fret, start, 1))
  }

  expected = List.filled_by(measures, index => {
    within = notes.filter(note => note.sound.start / bar == index)
    chords_of(within.map(note => (Int(note.sound.start), Int(note.string), Int(note.fret))))
  })

  passage = Passage(tuning, measures * bar, notes.sorted_by(note => note.sound.start))
  expect read_staves(draw(passage, shape), "{tuning}") == expected
}
