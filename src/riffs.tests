// Helpers for the scenes that write a riff's notes as the text tablature does.
import json { Json }
import server/scenarios { Reply }
import ./named_tunings { standard }
import ./scenes { log_in, riff_song, sign_up, transcribe }

data Note { tick: Int, length: Int, string: Int, fret: Int, bend: Int?, link: Text? }
data Measure { number: Int, notes: List<Note> }
data Version is Json { tuning: Text, measures: List<Measure> }
data Section { measures: List<Measure> }
data Tablature is Json { sections: List<Section> }

// A version in quarter notes, such as "3:5 h7 - 2:5+1:5 | 7b9". A string's number and a colon hold
// until the next, a dash is a rest, and a plus joins the notes of a chord.
pub fn riff(text: Str, tuning: Str = standard, first: Int = 1) -> Text {
  var measures = List<Measure>(), string = 0
  for bar in text.split('|') {
    var notes = List<Note>()
    for beat, chord in bar.words().list() {
      if chord == "-" { continue }
      for word in chord.split('+') {
        (before, after) = word.cut(':')
        if after is not none { string = number(before) }
        notes.push(read_note(after else before, 480 * beat, string))
      }
    }

    measures.push(Measure { number: first + measures.size, notes })
  }

  json.encode(Version { tuning, measures })
}

fn number(digits: Str) -> Int { digits.to_int() else panic("that isn't a number") }

fn read_note(word: Str, tick: Int, string: Int) -> Note {
  link: Text? = match word[0] {
    'h' => "hammer"
    'p' => "pull"
    '/' | '\\' => "slide"
    else => none
  }

  (digits, bent_to) = word[if link is none { 0 } else { 1 }..].cut('b')
  fret = number(digits)
  Note { tick, length: 480, string, fret, bend: bent_to.map(to => number(to) - fret), link }
}

// Whether a section of this tablature has just these notes, which are written as for `riff`.
pub fn serves(tab: Reply, text: Str, section: Int = 0) -> Bool {
  served = json.decode<Tablature>(tab.body).sections[section].measures
  in_order(served) == in_order(json.decode<Version>(riff(text)).measures)
}

fn in_order(measures: [Measure]) -> List<List<Note>> {
  measures.map(measure => measure.notes.sorted_by(note => (note.tick, note.string)))
}

// Has Ann and Bo both send this riff, and returns its song's path.
pub fn agreed_riff(text: Str, tuning: Str = standard) -> Text {
  song = riff_song(text.count("|") + 1)
  for name in ["ann", "bo"] {
    _ = transcribe(sign_up(name), song, "riff", riff(text, tuning))
  }

  song
}

pub fn tablature(song: Str, tuning: Str = "") -> Reply {
  log_in("admin").get("{song}/tablature?tuning={tuning.percent_encode()}")
}

pub fn page(song: Str, tuning: Str = "") -> Text {
  log_in("admin").get("{song}/tablature.txt?tuning={tuning.percent_encode()}").body
}
