import ./named_tunings { capo_2, drop_d, seven_strings, standard }
import ./passage { Passage }
import ./samples { agreed, fretted, note_in, submit_melody, tuned, whole }
import ./section { Section }
import ./tuning { Fret, StringNumber }

// A section of one note, which two players put in different places.
fn either(first: (StringNumber, Fret), second: (StringNumber, Fret)) -> AgreedSection {
  var section = Section(Shape { measures: 1 })
  submit_melody(edit section, "ann", [first])
  submit_melody(edit section, "bo", [second])
  agreed(section)
}

// A section of one note, which two players sent in the same tuning.
fn both_in(tuning: Tuning, string: StringNumber, fret: Fret) -> AgreedSection {
  var section = Section(Shape { measures: 1 })
  for player in ["ann", "bo"] {
    section.submit(player, Passage(tuning, 1920, [note_in(tuning, string, fret)]))
  }

  agreed(section)
}

fn frets(song: JoinedSong) -> List<Int> {
  song.played.flat_map(section => section.arrangement.passage.notes.map(note => Int(note.fret)))
}

test "the verse that's picked depends on where the chorus is played" {
  verse = either((1, 1), (4, 15))
  (low_chorus, high_chorus) = (either((6, 3), (6, 3)), either((1, 12), (2, 17)))
  expect frets(AgreedSong { sections: [verse, low_chorus], order: whole([0, 1, 0]) }.join())
    == [1, 3, 1]
  expect frets(AgreedSong { sections: [verse, high_chorus], order: whole([0, 1, 0]) }.join())
    == [15, 17, 15]
}

test "the commonest tuning is used, unless the song needs another" {
  verse = either((6, 3), (6, 3))
  plain = AgreedSong {
    sections: [both_in(tuned(drop_d), 6, 2), verse, verse],
    order: whole([0, 1, 2]),
  }

  expect plain.join().tuning == tuned(standard) and frets(plain.join()) == [0, 3, 3]

  low = AgreedSong {
    sections: [both_in(tuned(drop_d), 6, 0), verse, verse],
    order: whole([0, 1, 2]),
  }

  expect low.join().tuning == tuned(drop_d) and frets(low.join()) == [0, 5, 5]
}

test "a song that no player's tuning covers can still be joined in one that does" {
  song = AgreedSong {
    sections: [both_in(tuned("C2 G2 C3 F3 A3 D4"), 6, 0), both_in(tuned(standard), 1, 24)],
    order: whole([0, 1]),
  }

  expect song.join() fails UnplayableMeasure { measure: 1, .. }
  expect frets(song.join_in(tuned(seven_strings))) == [1, 24]
}

test "a doubling that only one player has doesn't make a song unplayable" {
  // Ann doubles the low A in the first measure, and Bo in the second.
  (first, second) = (fretted(5, 0), fretted(5, 0, 1920))
  var section = Section(Shape { measures: 2 })
  section.submit("ann", Passage(tuned(standard), 3840, [first, fretted(6, 5), second]))
  section.submit("bo", Passage(tuned(standard), 3840, [first, second, fretted(6, 5, 1920)]))
  song = AgreedSong { sections: [agreed(section)], order: whole([0]) }
  expect frets(song.join()).size == 3

  // With a capo at the second fret, only the sixth string reaches that A.
  expect frets(song.join_in(tuned(capo_2))) == [3, 3]
}

test "of two versions with the same ends, a short repeat picks the one that stops nearer" {
  var verse = Section(Shape { measures: 3 })
  submit_melody(edit verse, "ann", [(3, 5), (1, 1), (3, 5)])
  submit_melody(edit verse, "bo", [(3, 5), (3, 10), (3, 5)])
  sections: List<AgreedSection> = [agreed(verse), either((1, 12), (1, 12))]
  for (stops_after, fret) in [(1, 1), (2, 10)] {
    order = whole([0]) + [Playing { piece: 0, stops_after }] + whole([1])
    expect frets(AgreedSong { sections, order }.join())[..3] == [5, fret, 5]
  }
}
