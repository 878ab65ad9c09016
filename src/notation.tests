import random
import ./bodies { version_of }
import ./drawn_songs { draw_song }
import ./named_tunings { drop_d }
import ./samples { passage_of, shape_of, tuned }

type OneToSix = Int where 1 <= it <= 6
type Within = Int where 0 <= it < 1680  // A measure of 7/8.

const open_strings = [64, 59, 55, 50, 45, 38]

test "a note is shown with the timing that it was sent with, and its pitch" (
  number: OneToSix,
  tick: Within,
  extra: Within,
  string: OneToSix,
  fret: Fret,
) {
  (shape, length) = (Shape { measures: 7, beats: 7, beat_unit: 8 }, extra + 1)
  measure = SentMeasure { number, notes: [SentNote { tick, length, string, fret }] }
  notes = SentVersion { tuning: tuned(drop_d), measures: [measure] }.to_passage(shape).notes
  pitch = pitch_name(open_strings[string - 1] + fret)
  expect show_notes(shape.notes_in(number - 1, notes), shape)
    == [ShownNote { tick, length, pitch, string, fret }]
}

test "measures and notes can be sent in any order" {
  notes: List<SentNote> = [960, 0].map(tick => SentNote { tick, length: 960, string: 1, fret: 0 })
  version = SentVersion {
    tuning: tuned(drop_d),
    measures: [2, 1].map(number => SentMeasure { number, notes }),
  }

  expect version.to_passage(Shape { measures: 2 }).notes.map(note => Int(note.sound.start))
    == [0, 960, 1920, 2880]
}

data EchoedMeasure { number: Int, notes: List<ShownNote> }
data Echo is Json { tuning: Tuning, measures: List<EchoedMeasure> }

fn send_back(tuning: Tuning, measures: List<EchoedMeasure>, shape: Shape) -> Passage {
  json.decode_strict<SentVersion>(json.encode(Echo { tuning, measures })).to_passage(shape)
}

test "any version can be sent back as it's shown" (seed: u32) {
  var rng = random.new(seed)
  for drawn in draw_song(edit rng, :solo).sections {
    (passage, shape) = (passage_of(drawn.versions[0], drawn), shape_of(drawn))
    measures = List.filled_by(shape.measures, i => EchoedMeasure {
      number: i + 1,
      notes: show_notes(shape.notes_in(i, passage.notes), shape),
    })

    expect send_back(passage.tuning, measures, shape).notes == passage.notes
  }
}

test "a note is taken with any spelling of its pitch, and with no other pitch" {
  (lowest, open) = each(("C0", 12), ("E2", 40), ("B6", 95))
  (fret, tuning) = (each(0..=24), tuned("{lowest} A2 D3 G3"))
  for octave in 0..=9 {
    for (letter, natural) in [
      ("C", 0),
      ("D", 2),
      ("E", 4),
      ("F", 5),
      ("G", 7),
      ("A", 9),
      ("B", 11),
    ] {
      for (accidental, shift) in [("", 0), ("#", 1), ("b", -1)] {
        note = ShownNote {
          tick: 0,
          length: 1,
          pitch: "{letter}{accidental}{octave}",
          string: 4,
          fret,
        }

        measures: List<EchoedMeasure> = [EchoedMeasure { number: 1, notes: [note] }]
        if 12 * (octave + 1) + natural + shift == open + fret {
          expect send_back(tuning, measures, Shape { measures: 1 }).notes.size == 1
        } else {
          expect send_back(tuning, measures, Shape { measures: 1 }) fails error.Error {
            status: 400,
            ..,
          }
        }
      }
    }
  }
}

test "each of a note's numbers is told its own range, however far outside it is" {
  (field, low, high) = each(
    ("tick", 0, 10_000_000),
    ("length", 1, 10_000_000),
    ("string", 1, 8),
    ("fret", 0, 24),
    ("bend", 1, 4),
  )

  wrong = each(Int.min_value(), -1, low - 1, high + 1, high + 256, Int.max_value())
  numbers =
    ["tick", "length", "string", "fret", "bend"].map(name => if name == field { wrong } else { 1 })
  [tick, length, string, fret, bend] = numbers else panic("a note has five numbers")
  note = bodies.Note { tick, length, string, fret, bend }
  version = version_of([bodies.Measure { number: 1, notes: [note] }], "E2 A2 D3 G3")
  refusal = json.decode_strict<SentVersion>(version).tuning.text() catch e { "{e}" }
  expect refusal.ends_with("must be {low} to {high}")
}
