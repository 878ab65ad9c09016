// Reads text tablature back, as a guitarist would.

// The notes that are played together, each as its string and its text, with string 1 first.
pub type Chord = List<(Int, Text)>

// Groups notes, given as (start, string, text), in the order that they're played.
pub fn chords_of(notes: [(Int, Int, Text)]) -> List<Chord> {
  in_order = notes.sorted()
  in_order.chunks_by(note => note.0).map(chord => chord.map(((_, string, text)) => (string, text)))
}

// Returns each measure's chords. Every staff has to be labeled with the tuning's strings.
pub fn read_staves(text: Str, tuning: Str) -> List<List<Chord>> {
  var measures = List<List<Chord>>()
  expect text.ends_with("\n\n")
  for staff in text.trim_suffix("\n\n").split_text("\n\n") {
    lines = staff.lines().map(line => line.split('|').list())
    expect lines.map(cells => cells[0].trim()) == tuning.words().list().reversed()

    // The bar lines are above each other, and each line ends with one.
    widths = lines[0].map(cell => cell.size)
    expect lines.all(cells => cells.map(cell => cell.size) == widths) and widths.last() == 0
    for at in 1..widths.size - 1 { measures.push(read_measure(lines.map(cells => cells[at]))) }
  }

  measures
}

// Frets that begin in the same column are a chord, and have to end before the next one begins.
fn read_measure(lines: [Str]) -> List<Chord> {
  var notes = List<(Int, Int, Text)>()
  for index, line in lines {
    var column = 0
    for text in line.split('-') {
      if not text.is_empty() { notes.push((column + mark_size(text), index + 1, text)) }
      column += text.size + 1
    }
  }

  for (column, _, text) in notes {
    end = column - mark_size(text) + text.size
    expect notes.all(other => other.0 <= column or other.0 - mark_size(other.2) > end)
  }

  chords_of(notes)
}

fn mark_size(text: Str) -> Int {
  if text[0].is_digit() { 0 } else { 1 }
}

expect read_staves("B3 |-10-1-|--|\nE2 |-0----|-3|\n\n", "E2 B3")
  == [[[(1, "10"), (2, "0")], [(1, "1")]], [[(2, "3")]]]

expect read_staves("B3 |-h7b9-|\nE2 |--0---|\n\n", "E2 B3") == [[[(1, "h7b9"), (2, "0")]]]
