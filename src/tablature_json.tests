import ./samples { drone_song }

test "a short repeat shows its played measures, and cuts off a note that would ring on" {
  played = drone_song().join().played
  lengths = played.map(section => {
    show_section(section).measures.map(measure => measure.notes.map(note => note.length))
  })

  expect lengths == [[[1920, 480]], [[3840, 480], [480]], [[5760, 480], [480], []]]
}
