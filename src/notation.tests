import ./samples { drop_d }

type OneToSix = Int where 1 <= it <= 6
type Within = Int where 0 <= it < 1680  // A measure of 7/8.

const open_strings = [64, 59, 55, 50, 45, 38]

test "a note is shown with the timing that it was sent with, and its pitch" (
  number: OneToSix,
  tick: Within,
  extra: Within,
  string: OneToSix,
  fret: Fret,
) {
  (shape, length) = (Shape { measures: 7, beats: 7, beat_unit: 8 }, extra + 1)
  measure = SentMeasure { number, notes: [SentNote { tick, length, string, fret }] }
  notes = SentVersion { tuning: drop_d(), measures: [measure] }.to_passage(shape).notes
  pitch = pitch_name(open_strings[string - 1] + fret)
  expect show_notes(shape.notes_in(number - 1, notes), shape)
    == [ShownNote { tick, length, pitch, string, fret }]
}

test "measures and notes can be sent in any order" {
  notes: List<SentNote> = [960, 0].map(tick => SentNote { tick, length: 960, string: 1, fret: 0 })
  version = SentVersion {
    tuning: drop_d(),
    measures: [2, 1].map(number => SentMeasure { number, notes }),
  }

  expect version.to_passage(Shape { measures: 2 }).notes.map(note => Int(note.sound.start))
    == [0, 960, 1920, 2880]
}
