import ./samples { fretted, submit_melody }

expect Shape { measures: 2 }.ticks() == 3840
expect Shape { measures: 2, beats: 7, beat_unit: 8 }.ticks() == 3360
expect Shape { measures: 64, beats: 32, beat_unit: 1 }.ticks() == 3_932_160

test "a note belongs to the measure that it starts in" {
  (tied, downbeat) = (fretted(1, 0, 1919), fretted(2, 0, 1920))
  expect Shape { measures: 2 }.notes_in(0, [tied, downbeat]) == [tied]
  expect Shape { measures: 2 }.notes_in(1, [tied, downbeat]) == [downbeat]
}

test "only the measures that differ are disputed, and each is settled by itself" {
  var section = Section(Shape { measures: 3 })
  expect section.players_wanted() == 2

  submit_melody(edit section, "ann", [(1, 0), (1, 1), (1, 2)])
  expect section.stage() == :transcribing and section.players_wanted() == 1

  submit_melody(edit section, "bo", [(2, 5), (1, 7), (1, 8)])
  expect section.stage() == :disputed and section.open_measures() == [2, 3]

  submit_melody(edit section, "cy", [(1, 9), (1, 1), (1, 9)])
  expect section.open_measures() == [3] and section.players_wanted() == 1

  submit_melody(edit section, "di", [(1, 9), (1, 7), (1, 8)])
  expect section.stage() == :agreed and section.players_wanted() == 0
}

test "ten versions that all differ are a deadlock" {
  var section = Section(Shape { measures: 1 })
  for fret in 0..10 {
    expect section.players_wanted() > 0
    submit_melody(edit section, "player {fret}", [(1, fret)])
  }

  expect section.stage() == :deadlocked and section.players_wanted() == 0
}

test "a version is from one new player, and leaves the time signature alone" {
  var earlier = Section(Shape { measures: 1 })
  submit_melody(edit earlier, "ann", [(1, 0)])
  var later = copy earlier
  submit_melody(edit later, "bo", [(1, 1)])
  expect later.adds_version_to(earlier, "bo") and not later.adds_version_to(earlier, "cy")

  waltz = Section { ..later, shape: Shape { measures: 1, beats: 3 } }
  expect not waltz.adds_version_to(earlier, "bo")

  :open([ann]) = earlier.measures[0] else panic("Ann's reading is missing")
  twice = Section { ..earlier, players: ["ann", "ann"], measures: [:open([ann, ann])] }
  expect not twice.adds_version_to(earlier, "ann")
}
