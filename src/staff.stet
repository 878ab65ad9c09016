// Draws tablature as plain text, with a line for each string.
import ./passage { Note, Passage, ticks_per_quarter }
import ./section { Shape }
import ./tuning { pitch_name }

const page_width = 84
const ticks_per_column = ticks_per_quarter / 6

// Breaks the lines between measures, and leaves a blank line after each staff.
pub fn draw(passage: Passage, shape: Shape) -> Text {
  labels = List.filled_by(passage.tuning.string_count(), i => {
    open = passage.tuning.pitch_at(i + 1, 0) else panic("a string is missing")
    "{pitch_name(open).pad_end(3)}|"
  })

  var page = "", lines = copy labels
  for index in 0..shape.measures {
    measure = draw_measure(shape.notes_in(index, passage.notes), shape.measure_ticks(), labels.size)
    if index > 0 and lines[0].size + measure[0].size > page_width {
      page.add("{lines.join("\n")}\n\n")
      lines = copy labels
    }

    for i, line in measure { lines[i].add(line) }
  }

  "{page}{lines.join("\n")}\n\n"
}

// Each chord is placed by its time, or further right if it would touch the one before. A link's
// mark goes in the column before the frets.
fn draw_measure(notes: [Note], ticks: Int, string_count: Int) -> List<Text> {
  var lines: List<Text> = List.filled(string_count, "-")
  for chord in notes.chunks_by(note => note.sound.start) {
    mark_width = if chord.any(note => note.link is not none) { 1 } else { 0 }
    fill_to(edit lines, 1 + chord[0].sound.start % ticks / ticks_per_column - mark_width)
    for note in chord {
      lines[note.string - 1].add("{mark(note).pad_start(mark_width, '-')}{fret_text(note)}-")
    }
  }

  fill_to(edit lines, 1 + ticks / ticks_per_column)
  lines.map(line => "{line}|")
}

fn mark(note: Note) -> Str {
  link = note.link else return ""
  match link.kind {
    :hammer => "h"
    :pull => "p"
    :slide => if link.from_pitch < note.sound.pitch { "/" } else { `\` }
  }
}

// A bend is followed by the fret that it sounds like.
fn fret_text(note: Note) -> Text {
  if note.sound.bend is some(bend) { "{note.fret}b{note.fret + bend}" } else { "{note.fret}" }
}

// Makes the lines equally long, and at least this wide.
fn fill_to(edit lines: List<Text>, least_width: Int) {
  var width = least_width
  for line in lines { width = max(width, line.size) }
  for edit line in lines { line.add("-".repeat(width - line.size)) }
}
