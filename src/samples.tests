// Tunings and notes that the tests share.
import ./passage { Note, Sound, Ticks }
import ./tuning { Fret, StringNumber, Tuning }

pub fn tuned(names: Str) -> Tuning { Tuning.read(names) else panic("that isn't a tuning") }
pub fn standard() -> Tuning { tuned("E2 A2 D3 G3 B3 E4") }
pub fn drop_d() -> Tuning { tuned("D2 A2 D3 G3 B3 E4") }

pub fn note_in(
  tuning: Tuning,
  string: StringNumber,
  fret: Fret,
  start: Ticks = 0,
  length: Ticks = 480,
) -> Note {
  pitch = tuning.pitch_at(string, fret) else panic("the tuning has no such string")
  Note { sound: Sound { start, end: start + length, pitch }, string, fret }
}

// A note in standard tuning.
pub fn fretted(string: StringNumber, fret: Fret, start: Ticks = 0, length: Ticks = 480) -> Note {
  note_in(standard(), string, fret, start, length)
}
