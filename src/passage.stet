// Notes, and passages of them that one guitar can play.
import ./link { Link, can_join }
import ./tuning { Fret, Pitch, StringNumber, Tuning }

pub const ticks_per_quarter = 480

// A time from the start of a section. The longest section is well within this.
pub type Ticks = Int where 0 <= it <= max_ticks
pub const max_ticks = 10_000_000

// The semitones that a note rises by.
pub type Bend = u8 where 1 <= it <= max_bend
pub const max_bend = 4

// What a listener hears of a note. A bent note's pitch is the one that it starts at.
pub data Sound { start: Ticks, end: Ticks, pitch: Pitch, bend: Bend? = none } where start < end

pub data Note { sound: Sound, string: StringNumber, fret: Fret, link: Link? = none }

// Ends the note at `stop`, if it's ringing then.
pub fn Note.cut_off_at(self, stop: Ticks) -> Note {
  claim result == Note { ..self, sound: Sound { ..@sound, end: result.sound.end } }
  claim result.sound.end == if @sound.start < stop { min(@sound.end, stop) } else { @sound.end }

  if @sound.start < stop < @sound.end {
    return Note { ..self, sound: Sound { ..@sound, end: stop } }
  }

  self
}

pub spec fn clash(a: Note, b: Note) -> Bool {
  a.string == b.string and a.sound.start < b.sound.end and b.sound.start < a.sound.end
}

spec fn is_reached_from(note: Note, earlier: [Note]) -> Bool {
  if note.link is some(link) {
    any from in earlier { can_join(link, from, note) }
  }
}

// A section's notes, as a player submitted them or as the joined song has them.
pub type Passage {
  pub readonly tuning: Tuning,
  pub readonly length: Ticks,
  pub readonly notes: List<Note>,
}
  // Each string and fret sounds the pitch that it's meant to.
  claim every note in @notes { @tuning.pitch_at(note.string, note.fret) == note.sound.pitch }
  // No open string is bent.
  claim every note in @notes { note.sound.bend is none or note.fret > 0 }
  // Nothing rings on into whatever is played next.
  claim every note in @notes { note.sound.end <= @length }
  // No string has two notes at once.
  claim every j in 0..@notes.size {
    every i in 0..j { not clash(@notes[i], @notes[j]) }
  }
  // Every link can be played as it's shown.
  claim every j, note in @notes { is_reached_from(note, @notes[..j]) }

pub type Flaw = wrong_pitch | bent_open_string | rings_too_long | string_in_use | broken_link
pub data FlawedNote { note: Note, flaw: Flaw }

spec fn is_in_order(notes: [Note]) -> Bool {
  every j in 0..notes.size {
    every i in 0..j { notes[i].sound.start <= notes[j].sound.start }
  }
}

spec fn can_be_played(notes: [Note], tuning: Tuning, length: Ticks) -> Bool {
  every j, note in notes {
    tuning.pitch_at(note.string, note.fret) == note.sound.pitch
      and (note.sound.bend is none or note.fret > 0)
      and note.sound.end <= length
      and is_reached_from(note, notes[..j])
      and every i in 0..j { not clash(notes[i], note) }
  }
}

// The notes have to be in order of their starts. Fails at the first that can't be played.
pub fn Passage.new(tuning: Tuning, length: Ticks, take notes: List<Note>) -> Passage {
  claim if succeeds {
    result.tuning == tuning and result.length == length and result.notes == old notes
  }

  // Notes that are in order are only refused for a real flaw.
  claim if is_in_order(old notes) and can_be_played(old notes, tuning, length) { succeeds }

  var free_at = List.filled(tuning.string_count(), 0)
  for at, note in notes {
    // Each string is free from the end of its last note, and no later.
    invariant every i in 0..at {
      notes[i].string <= free_at.size and notes[i].sound.end <= free_at[notes[i].string - 1]
    }

    invariant every s in 0..free_at.size {
      free_at[s] == 0 or any i in 0..at {
        notes[i].string == s + 1 and notes[i].sound.end == free_at[s]
      }
    }

    if tuning.pitch_at(note.string, note.fret) != note.sound.pitch {
      fail FlawedNote { note, flaw: :wrong_pitch }
    }

    if note.sound.bend is not none and note.fret == 0 {
      fail FlawedNote { note, flaw: :bent_open_string }
    }

    if note.sound.end > length { fail FlawedNote { note, flaw: :rings_too_long } }
    if note.sound.start < free_at[note.string - 1] {
      fail FlawedNote { note, flaw: :string_in_use }
    }

    // The search goes backward, so it only passes the notes since this string's last.
    if note.link is some(link) and notes[..at].last_where(from => link.joins(from, note)) is none {
      fail FlawedNote { note, flaw: :broken_link }
    }

    free_at[note.string - 1] = note.sound.end
  }

  Passage { tuning, length, notes }
}
