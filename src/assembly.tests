import ./samples { drone_song }

test "a measure's number in the song is where it's first played" {
  numbers = [1, 2, 3].map(measure => {
    number_in_song(drone_song(), UnplayableMeasure { section: "verse", measure })
  })

  expect numbers == [1, 3, 6]
}
