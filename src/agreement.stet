// Compares players' versions of a measure by the notes that they sound.
import server/store
import ./passage { Note, Sound }
import ./tuning { Tuning }

// One player's version of one measure. It has the notes that start there.
pub data Reading { player: Text, tuning: Tuning, notes: List<Note> }

pub fn sounds(notes: [Note]) -> List<Sound> { notes.map(note => note.sound) }

// Every note of each has one in the other with the same pitch, bend, start and end.
pub spec fn sound_alike(a: [Note], b: [Note]) -> Bool {
  (every x in a {
    any y in b { x.sound == y.sound }
  })
    and (every y in b {
      any x in a { x.sound == y.sound }
    })
}

pub fn Reading.agrees_with(self, other: Reading) -> Bool {
  claim result == sound_alike(@notes, other.notes)

  (ours, theirs) = (sounds(@notes), sounds(other.notes))
  ours.all(sound => theirs.has(sound)) and theirs.all(sound => ours.has(sound))
}

pub type Agreement { pub readonly first: Reading, pub readonly second: Reading }
  claim @first.player != @second.player
  // allow(slow-guard): a measure has few notes.
  claim sound_alike(@first.notes, @second.notes)

pub Agreement is store.Row
pub Agreement is Equal

pub fn Agreement.readings(self) -> List<Reading> { [@first, @second] }

pub fn Agreement.reading_by(self, player: Str) -> read Reading? {
  if @first.player == player { return @first }
  if @second.player == player { @second } else { none }
}

// Returns the reading that agreed with this player's.
pub fn Agreement.witness_for(self, player: Str) -> read Reading {
  if @first.player == player { @second } else { @first }
}

spec fn Reading.lacks_only_doublings_of(self, whole: Reading) -> Bool {
  @player == whole.player
    and sound_alike(@notes, whole.notes)
    and every note in @notes { whole.notes.has(note) }
}

// The same players have the same sounds, with no note that they didn't write.
pub spec fn Agreement.lacks_only_doublings_of(self, whole: Agreement) -> Bool {
  @first.lacks_only_doublings_of(whole.first) and @second.lacks_only_doublings_of(whole.second)
}

// Keeps a pitch on several strings only as far as both players have it so.
pub fn Agreement.without_lone_doublings(self) -> Agreement {
  claim result.lacks_only_doublings_of(self)

  Agreement {
    first: Reading { ..@first, notes: shared_notes(@first.notes, @second.notes) },
    second: Reading { ..@second, notes: shared_notes(@second.notes, @first.notes) },
  }
}

fn shared_notes(ours: [Note], theirs: [Note]) -> List<Note> {
  proved require sound_alike(ours, theirs)
  claim sound_alike(result, ours) and every note in result { ours.has(note) }

  var unmatched = sounds(theirs), kept = List<Note>()
  for note in ours {
    invariant every x in kept { ours.has(x) }
    invariant every y in theirs {
      unmatched.has(y.sound) or any x in kept { x.sound == y.sound }
    }

    _ = unmatched.swap_remove(unmatched.find(note.sound) else continue)
    kept.push(note)
  }

  kept
}

pub fn Agreement.has_shared_doubling(self) -> Bool {
  shared_notes(@first.notes, @second.notes).size > each_sound_once(@first.notes).size
}

pub fn Agreement.without_any_doublings(self) -> Agreement {
  claim result.lacks_only_doublings_of(self)

  Agreement {
    first: Reading { ..@first, notes: each_sound_once(@first.notes) },
    second: Reading { ..@second, notes: each_sound_once(@second.notes) },
  }
}

// Keeps the first note of each doubling, and sorts the notes by their starts.
pub fn each_sound_once(notes: [Note]) -> List<Note> {
  claim sound_alike(result, notes) and every note in result { notes.has(note) }

  var seen = Set<Sound>(), kept = List<Note>()
  for note in notes {
    invariant every sound in seen {
      any other in kept { other.sound == sound }
    }

    if seen.add(note.sound) { kept.push(note) }
  }

  kept.sorted_by(note => (note.sound.start, note.sound.pitch))
}

// An open measure keeps every reading. An agreed one keeps only the two that agree.
pub type Measure = open(List<Reading>) | agreed(Agreement)

pub spec fn Measure.latest(self) -> Reading? {
  match self {
    :open(readings) => readings.last()
    :agreed(agreement) => agreement.second
  }
}

// An open measure has a reading from each of these players, in order. An agreed one has two.
pub spec fn Measure.is_work_of(self, players: [Text]) -> Bool {
  match self {
    :open(readings) => readings.size == players.size
      and every i in 0..players.size { readings[i].player == players[i] }
    :agreed(agreement) =>
      players.has(agreement.first.player) and players.has(agreement.second.player)
  }
}

// Whether this is `earlier` with one more reading, which is this player's. An agreed measure takes
// no more.
pub fn Measure.adds_reading_to(self, earlier: Measure, player: Str) -> Bool {
  :open(kept) = earlier else return self == earlier
  match self {
    :agreed(agreement) => kept.has(agreement.first) and agreement.second.player == player
    :open(readings) => readings.size == kept.size + 1
      and readings[..kept.size] == kept
      and readings[kept.size].player == player
  }
}

pub fn Measure.with_reading(self, reading: Reading) -> Measure {
  claim result.adds_reading_to(self, reading.player)
  claim if self is :agreed(_) { result == self }
  claim if self is :open(earlier) {
    (result is :agreed(_)) == any other in earlier {
      other.player != reading.player and sound_alike(other.notes, reading.notes)
    }
  }

  claim if self is :open(earlier) {
    match result {
      :agreed(agreement) => earlier.has(agreement.first) and agreement.second == reading
      :open(readings) => readings == earlier + [reading]
    }
  }

  :open(earlier) = self else return self
  match earlier.first_where(
    other => other.player != reading.player and other.agrees_with(reading)
  ) {
    some(first) => :agreed(Agreement { first, second: reading })
    none => :open(earlier + [reading])
  }
}
