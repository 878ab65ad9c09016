// Builds the JSON that tests send to the server. It uses none of the service's code.
import json { Json }
import ./named_tunings { standard }

pub data Note {
  tick: Int,
  length: Int,
  pitch: Text? = none,
  string: Int,
  fret: Int,
  bend: Int? = none,
  link: Text? = none,
}

pub data Measure { number: Int, notes: List<Note> }
data Version is Json { tuning: Text, measures: List<Measure> }

pub fn version_of(measures: List<Measure>, tuning: Str) -> Text {
  json.encode(Version { tuning, measures })
}

pub fn measures_in(version: Str) -> List<Measure> { json.decode<Version>(version).measures }

// A version with a chord or a rest on each quarter note, such as "3:5 h7 - 2:5+1:5 | 7b9~960". A
// string's number and a colon hold until the next, a dash is a rest, and a plus joins the notes of
// a chord. A tilde gives the chord's length, which is otherwise 480.
pub fn riff(text: Str, tuning: Str = standard, first: Int = 1) -> Text {
  var measures = List<Measure>(), string = 0
  for bar in text.split('|') {
    var notes = List<Note>()
    for beat, written in bar.words().list() {
      if written == "-" { continue }
      (chord, length) = written.cut('~')
      for word in chord.split('+') {
        (before, after) = word.cut(':')
        if after is not none { string = number(before) }
        notes.push(read_note(after else before, 480 * beat, number(length else "480"), string))
      }
    }

    measures.push(Measure { number: first + measures.size, notes })
  }

  version_of(measures, tuning)
}

fn number(digits: Str) -> Int { digits.to_int() else panic("that isn't a number") }

fn read_note(word: Str, tick: Int, length: Int, string: Int) -> Note {
  link: Text? = match word[0] {
    'h' => "hammer"
    'p' => "pull"
    '/' | '\\' => "slide"
    else => none
  }

  (digits, bent_to) = word[if link is none { 0 } else { 1 }..].cut('b')
  fret = number(digits)
  Note { tick, length, string, fret, bend: bent_to.map(to => number(to) - fret), link }
}

// A riff whose measures are each filled by a chord, given from string 6 on, as in "x 3 2 0 x x".
pub fn chords(shapes: [Str], tuning: Str = standard, first: Int = 1) -> Text {
  bars = shapes.map(shape => {
    var notes = List<Text>()
    for at, fret in shape.words().list() {
      if fret != "x" { notes.push("{6 - at}:{fret}") }
    }

    if notes.is_empty() { Text("-") } else { "{notes.join("+")}~1920" }
  })

  riff(bars.join(" | "), tuning, first)
}

expect measures_in(riff("- 3:h7b9~960", first: 2)) == [
  Measure {
    number: 2,
    notes: [Note { tick: 480, length: 960, string: 3, fret: 7, bend: 2, link: "hammer" }],
  },
]

expect chords(["3 2 x x x x", "x x x x x x"]) == riff("6:3+5:2~1920 |")

// A part of the time signature that's none is left out.
pub data Section { name: Text, measures: Int, beats: Int? = none, beat_unit: Int? = none }
data Outline is Json { sections: List<Section>, order: List<Text> }

// The order's entries have spaces between them.
pub fn outline_of(sections: List<Section>, order: Str) -> Text {
  json.encode(Outline { sections, order: order.words().map(entry => Text(entry)) })
}

// An outline whose sections are each given as a name and a number of measures.
pub fn outline(sections: [(Str, Int)], order: Str) -> Text {
  outline_of(sections.map(((name, measures)) => Section { name, measures }), order)
}

pub fn verse_and_chorus(order: Str = "verse chorus verse", chorus_beats: Int = 3) -> Text {
  verse = Section { name: "verse", measures: 2, beat_unit: 4 }
  outline_of([verse, Section { name: "chorus", measures: 1, beats: chorus_beats }], order)
}
