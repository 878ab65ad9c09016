import ./movement { HandPath }
import ./named_tunings { drop_d, standard }
import ./passage { Passage }
import ./samples { agreed, fretted, note_in, submit_melody, tuned }
import ./section { Section, Shape }

fn frets(arrangement: Arrangement) -> List<Int> {
  arrangement.passage.notes.map(note => Int(note.fret))
}

test "a measure that a player lost is filled with the nearer of the agreed ones" {
  var section = Section(Shape { measures: 3 })
  submit_melody(edit section, "ann", [(1, 1), (1, 2), (1, 1)])
  submit_melody(edit section, "bo", [(3, 10), (3, 12), (3, 10)])
  submit_melody(edit section, "cy", [(1, 1), (1, 3), (1, 1)])

  [ann, bo, ..] = shortlist(agreed(section), tuned(standard)) else panic("too few arrangements")
  expect frets(ann) == [1, 3, 1] and ann.players == ["ann", "cy", "ann"] and ann.path.inside == 4
  expect frets(bo) == [10, 12, 10]
  expect bo.path == HandPath { first: 10, last: 10, inside: 0, at_bar_lines: [10, 12] }
}

test "a note that rings into another player's measure doesn't share a string with it" {
  (short, tied) = (fretted(2, 5), fretted(2, 5, 0, 2400))
  var section = Section(Shape { measures: 2 })
  section.submit("ann", Passage(tuned(standard), 3840, [tied]))
  section.submit("bo", Passage(tuned(standard), 3840, [short, fretted(2, 8, 1920)]))
  section.submit("cy", Passage(tuned(standard), 3840, [fretted(2, 8, 1920)]))
  section.submit("di", Passage(tuned(standard), 3840, [tied]))

  for arrangement in shortlist(agreed(section), tuned(standard)) {
    expect arrangement.passage.notes == [tied, fretted(1, 3, 1920)]
  }
}

test "a note that rings into another player's measure stays within reach of it" {
  (low_f, high_g) = (fretted(6, 1, 0, 3840), fretted(4, 17, 1920))
  var section = Section(Shape { measures: 2 })
  section.submit("ann", Passage(tuned(standard), 3840, [low_f, fretted(1, 1, 1920)]))
  section.submit("bo", Passage(tuned(standard), 3840, [low_f, fretted(1, 2, 1920)]))
  for player in ["cy", "di"] {
    section.submit(player, Passage(tuned(standard), 3840, [high_g]))
  }

  for arrangement in shortlist(agreed(section), tuned(standard)) {
    expect frets(arrangement) == [1, 3]
  }
}

test "a section that doesn't fit the tuning names its measure" {
  var section = Section(Shape { measures: 2 })
  for player in ["ann", "bo"] {
    section.submit(player, Passage(tuned(drop_d), 3840, [note_in(tuned(drop_d), 6, 0, 1920)]))
  }

  expect shortlist(agreed(section), tuned(standard)) fails UnplayableMeasure { measure: 2, .. }
}
