import ./named_tunings { dadgad, drop_d, open_g, standard }
import ./samples { fretted, note_in, tuned }
import ./tuning { Fret }

fn places(notes: [Note], tuning: Tuning) -> List<(Int, Int)> {
  refinger(notes, :written_frets, tuning, 1920).notes
    .map(note => (Int(note.string), Int(note.fret)))
}

test "a version in the song's own tuning is left as written, however wide a trusted stretch" {
  expect places([fretted(6, 1), fretted(2, 12), fretted(4, 14, 480)], tuned(standard))
    == [(6, 1), (2, 12), (4, 14)]
}

test "a power chord moves from drop D to standard tuning" {
  expect places([note_in(tuned(drop_d), 6, 5), note_in(tuned(drop_d), 5, 5)], tuned(standard))
    == [(6, 3), (5, 5)]
}

test "a ringing note gives way to a later one that only its string can play" {
  baritone = tuned("B1 E2 A2 D3 F#3 B3")
  written = [note_in(baritone, 5, 5, 0, 960), note_in(baritone, 6, 5, 480)]
  expect places(written, tuned(standard)) == [(5, 0), (6, 0)]
}

test "a chord is kept within one hand where that's possible" {
  // The nearest frets would be 2 and 7.
  from = tuned("C#2 B2 D3 G3 B3 E4")
  expect places([note_in(from, 6, 5), note_in(from, 5, 5)], tuned(standard)) == [(6, 2), (4, 2)]
}

test "a chord that needs a wide stretch doesn't widen the one before it" {
  from = tuned(dadgad)
  drone = note_in(from, 1, 2, 0, 1920)
  easy = [(6, 7), (4, 0), (3, 0), (2, 0)].map(((string, fret)) => note_in(from, string, fret))
  hard = [(6, 5), (4, 5), (3, 0), (2, 0)].map(((string, fret)) => note_in(from, string, fret, 960))

  alone = places(easy + [drone], tuned(standard))
  expect alone == [(6, 5), (5, 5), (3, 0), (4, 7), (1, 0)]
  expect places(easy + [drone] + hard, tuned(standard))[..5] == alone
}

test "a fingering is found even if hundreds of others look better at first" {
  // The C is nearest to its written fret on the lowest string, which the last note will need.
  from = tuned("A0 E2 E3 E3 E3")
  opens = [1, 2, 3].map(string => note_in(from, string, 0, 0, 960))
  notes = [note_in(from, 4, 20, 0, 960)] + opens + [note_in(from, 5, 20, 480)]
  expect places(notes, tuned("E2 E3 E3 E3 E3 E3 E3 E3")).map(((_, fret)) => fret) == [8, 0, 0, 0, 1]
}

test "a pitch that's too low is refused, and not moved up an octave" {
  low_d = note_in(tuned(drop_d), 6, 0, 240)
  expect places([fretted(1, 0), low_d], tuned(standard)) fails Unplayable {
    note: Note { string: 6, .. },
  }
}

test "a string that's in use is found before a later note that's out of range" {
  (low_e, low_g) = (note_in(tuned(drop_d), 6, 2, 0, 1920), note_in(tuned(drop_d), 6, 5, 480))
  expect finger_anyhow(
    [low_e, low_g, note_in(tuned(drop_d), 6, 0, 960)],
    tuned(standard),
    1920,
  ) fails Unplayable { note: Note { fret: 5, .. } }
}

// Tries every string for every note.
fn can_be_played(notes: [Note], tuning: Tuning, strings: List<Int>) -> Bool {
  next = notes.get(strings.size) else return true
  for string in 1..=tuning.string_count() {
    reaches_it = any fret in 0..=24 { tuning.pitch_at(string, fret) == next.sound.pitch }
    is_busy = any i in 0..strings.size {
      strings[i] == string and notes[i].sound.end > next.sound.start
    }

    if reaches_it and not is_busy and can_be_played(notes, tuning, strings + [string]) {
      return true
    }
  }

  false
}

type OneToSix = Int where 1 <= it <= 6

test "notes are refused only if no fingering exists" (
  drawn: List<(OneToSix, Fret, OneToSix, OneToSix)>,
) {
  tuning = each(tuned(standard), tuned(open_g), tuned("D2 A2 D3 E4"))
  notes = drawn.first_items(8)
    .map(((string, fret, start, length)) => note_in(tuned(drop_d), string, fret, start, length))
    .sorted_by(note => note.sound.start)

  if can_be_played(notes, tuning, []) {
    expect places(notes, tuning).size == notes.size
  } else {
    expect places(notes, tuning) fails Unplayable { .. }
  }

  // If stretch doesn't count, the note that's named is the first that can't be added.
  stuck = List
    .filled_by(notes.size, i => i)
    .find_where(i => not can_be_played(notes[..i + 1], tuning, []))
  if stuck is some(at) {
    expect finger_anyhow(notes, tuning, 1920) fails Unplayable { note } and note == notes[at]
  } else {
    expect finger_anyhow(notes, tuning, 1920).notes.size == notes.size
  }
}
