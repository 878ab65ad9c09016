import ./named_tunings { drop_d, standard }
import ./samples { bent, fretted, tuned }

test "a chord, and a note that starts as another ends, can be played" {
  notes: List<Note> = [fretted(1, 0), fretted(2, 1), fretted(1, 3, 480, 1440)]
  expect Passage(tuned(standard), 1920, notes).notes == notes
}

expect Passage(tuned(standard), 1920, [fretted(1, 0), fretted(1, 3, 479)]) fails FlawedNote {
  flaw: :string_in_use,
  ..,
}

expect Passage(tuned(standard), 1920, [fretted(1, 0, 1441)]) fails FlawedNote {
  flaw: :rings_too_long,
  ..,
}

expect Passage(tuned(drop_d), 1920, [fretted(6, 0)]) fails FlawedNote { flaw: :wrong_pitch, .. }

expect Passage(tuned(standard), 1920, [bent(fretted(1, 0), 1)]) fails FlawedNote {
  flaw: :bent_open_string,
  ..,
}

type Few = Int where 1 <= it <= 4

test "notes are refused only if a string has two at one tick" (drawn: List<(Few, Few, Few)>) {
  notes = drawn
    .map(((string, start, length)) => fretted(string, 0, start, length))
    .sorted_by(note => note.sound.start)
  var used = Set<(Int, Int)>(), is_playable = true
  for note in notes {
    for tick in note.sound.start..note.sound.end {
      if not used.add((note.string, tick)) { is_playable = false }
    }
  }

  if is_playable {
    expect Passage(tuned(standard), 8, notes).notes == notes
  } else {
    expect Passage(tuned(standard), 8, notes) fails FlawedNote { flaw: :string_in_use, .. }
  }
}
