// Reads text tablature back, as a guitarist would.

// The notes that are played together, each as (string, fret), with string 1 first.
pub type Chord = List<(Int, Int)>

// Groups notes, given as (start, string, fret), in the order that they're played.
pub fn chords_of(notes: [(Int, Int, Int)]) -> List<Chord> {
  in_order = notes.sorted()
  in_order.chunks_by(note => note.0).map(chord => chord.map(((_, string, fret)) => (string, fret)))
}

// Returns each measure's chords. Every staff has to be labeled with the tuning's strings.
pub fn read_staves(text: Str, tuning: Str) -> List<List<Chord>> {
  var measures = List<List<Chord>>()
  expect text.ends_with("\n\n")
  for staff in text.trim_suffix("\n\n").split_text("\n\n") {
    lines = staff.lines().map(line => line.split('|').list())
    expect lines.map(cells => cells[0].trim()) == tuning.words().list().reversed()

    // The bar lines are above each other, and each line ends with one.
    widths = lines[0].map(cell => cell.size)
    expect lines.all(cells => cells.map(cell => cell.size) == widths) and widths.last() == 0
    for at in 1..widths.size - 1 { measures.push(read_measure(lines.map(cells => cells[at]))) }
  }

  measures
}

// Numbers that begin in the same column are a chord, and have to end before the next one begins.
fn read_measure(lines: [Str]) -> List<Chord> {
  var notes = List<(Int, Int, Int)>()
  for index, line in lines {
    var column = 0
    for digits in line.split('-') {
      if not digits.is_empty() {
        notes.push((column, index + 1, digits.to_int() else panic("that isn't a fret")))
      }

      column += digits.size + 1
    }
  }

  for (column, _, fret) in notes {
    expect not notes.any(other => column < other.0 <= column + "{fret}".size)
  }

  chords_of(notes)
}

expect read_staves("B3 |-10-1-|--|\nE2 |-0----|-3|\n\n", "E2 B3")
  == [[[(1, 10), (2, 0)], [(1, 1)]], [[(2, 3)]]]
