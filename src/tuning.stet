// Pitches, and the tunings that turn a string and a fret into one.

pub const max_fret = 24
const min_strings = 4
pub const max_strings = 8

// A MIDI note number: middle C is 60, and each semitone adds 1.
pub type Pitch = Int where 0 <= it <= 127

// C0 to B6, which leaves room for every fret.
type OpenPitch = Int where 12 <= it <= 95

// Strings are numbered as guitarists do it, so string 1 is the top line of the tablature.
pub type StringNumber = Int where 1 <= it <= max_strings
pub type Fret = Int where 0 <= it <= max_fret

// The open strings, with string 1 last, as in "E2 A2 D3 G3 B3 E4".
pub type Tuning { open: List<OpenPitch> } where min_strings <= open.size <= max_strings
pub Tuning is Equal

pub fn Tuning.string_count(self) -> StringNumber { @open.size }

// Returns none if the tuning has no such string.
pub fn Tuning.pitch_at(self, string: StringNumber, fret: Fret) -> Pitch? {
  if string > @open.size { return none }
  @open[@open.size - string] + fret
}

// Returns the fret at which this string sounds the pitch, if there is one.
pub fn Tuning.fret_for(self, string: StringNumber, pitch: Pitch) -> Fret? {
  claim every fret: Fret { (result == fret) == (@pitch_at(string, fret) == pitch) }

  Fret.of(pitch - (try @pitch_at(string, 0)))
}

pub Tuning is Shown {
  fn text(self) -> Text { @open.map(pitch => pitch_name(pitch)).join(" ") }
}

pub Tuning is FromText {
  misfit = "must name 4 to 8 strings from C0 to B6, as in E2 A2 D3 G3 B3 E4"

  fn read(text: Str) -> Tuning? {
    var open = List<OpenPitch>()
    for name in text.words() { open.push(try OpenPitch.of(try parse_pitch(name))) }
    if min_strings <= open.size <= max_strings { Tuning { open } } else { none }
  }
}

const note_names = ["C", "C#", "D", "D#", "E", "F", "F#", "G", "G#", "A", "A#", "B"]

pub fn pitch_name(pitch: Pitch) -> Text { "{note_names[pitch % 12]}{pitch / 12 - 1}" }

// Reads a name such as "E2", "F#3" or "Bb1".
pub fn parse_pitch(name: Str) -> Pitch? {
  (letter, accidental, digit) = match name.bytes {
    [letter, digit] => (letter, 0, digit)
    [letter, '#', digit] => (letter, 1, digit)
    [letter, 'b', digit] => (letter, -1, digit)
    else => return none
  }

  semitone = try note_names.find_where(each => each.bytes == [letter])
  octave = Int(try digit.to_digit(10))
  Pitch.of(12 * (octave + 1) + semitone + accidental)
}
