import ./samples { fretted, standard }

test "chords line up, and quick notes don't run together" {
  notes: List<Note> = [
    fretted(6, 0),
    fretted(2, 10),
    fretted(1, 1, 960, 10),
    fretted(1, 2, 970),
    fretted(3, 7, 2400),
  ]
  expected = """
    E4 |-------------1-2---------|-------------------------|
    B3 |-10----------------------|-------------------------|
    G3 |-------------------------|-------7-----------------|
    D3 |-------------------------|-------------------------|
    A2 |-------------------------|-------------------------|
    E2 |-0-----------------------|-------------------------|
    """

  expect draw(Passage(standard(), 3840, notes), Shape { measures: 2 }) == "{expected}\n\n"
}

test "a long section wraps between measures" {
  shape = Shape { measures: 7 }
  page = draw(Passage(standard(), shape.ticks(), []), shape)
  expect page.lines().filter(line => line.starts_with("E4")).map(line => line.count("|") - 1)
    == [3, 3, 1]
}
