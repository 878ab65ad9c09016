// A distinct section of a song, and how far its transcription has come.
import server/store
import ./agreement { Agreement, Measure, Reading, sound_alike }
import ./passage { Note, Passage, Ticks, ticks_per_quarter }
import ./tuning { Tuning }

pub const max_measures = 64

// A section that this many players couldn't settle waits for an editor.
const max_versions = 10

pub type MeasureNumber = Int where 1 <= it <= max_measures
pub type Beats = Int where 1 <= it <= 32
pub type BeatUnit = Int where it is 1 | 2 | 4 | 8 | 16 | 32, "must be 1, 2, 4, 8, 16 or 32"

// A section's length and its time signature.
pub data Shape { measures: MeasureNumber, beats: Beats = 4, beat_unit: BeatUnit = 4 }

pub fn Shape.measure_ticks(self) -> Ticks {
  claim result * @beat_unit == @beats * 4 * ticks_per_quarter  // Nothing is rounded away.

  @beats * (4 * ticks_per_quarter / @beat_unit)
}

pub fn Shape.ticks(self) -> Ticks { @measures * @measure_ticks() }

pub fn Shape.measure_number(self, note: Note) -> Int { note.sound.start / @measure_ticks() + 1 }

// Returns the notes that start in the measure at this index, which counts from 0.
pub fn Shape.notes_in(self, index: Int, notes: [Note]) -> List<Note> {
  claim result == notes.filter(note => @measure_number(note) == index + 1)

  (start, end) = (index * @measure_ticks(), (index + 1) * @measure_ticks())
  notes.filter(note => start <= note.sound.start < end)
}

// `players` has everyone who submitted a version, earliest first. `measures` is private, so that
// notes only get out once they're agreed, or through `disputed_readings`.
pub type Section {
  pub readonly shape: Shape,
  pub readonly players: List<Text>,
  measures: List<Measure>,
}
  claim @measures.size == @shape.measures
  // Every reading is under the name of a player who submitted a version.
  // allow(slow-guard): a section has at most ten players.
  claim every measure in @measures { measure.is_work_of(@players) }

pub Section is store.Row
pub Section is Equal

pub fn Section.new(shape: Shape) -> Section {
  Section { shape, players: [], measures: List.filled(shape.measures, Measure.open([])) }
}

pub fn Section.open_measures(self) -> List<Int> {
  var numbers = List<Int>()
  for index, measure in @measures {
    if measure is :open(_) { numbers.push(index + 1) }
  }

  numbers
}

// Every measure is agreed, and these are the agreements.
pub spec fn Section.has_agreed(self, agreements: [Agreement]) -> Bool {
  agreements.size == @measures.size
    and every i in 0..@measures.size { @measures[i] == :agreed(agreements[i]) }
}

// Returns none while any measure is open.
pub fn Section.agreements(self) -> List<Agreement>? {
  claim (result is none) == any measure in @measures { measure is :open(_) }
  claim if result is some(agreements) { @has_agreed(agreements) }

  var found = List<Agreement>()
  for measure in @measures {
    :agreed(agreement) = measure else return none
    found.push(agreement)
  }

  found
}

// Returns the agreements of the measures that have one.
pub fn Section.agreed_so_far(self) -> List<Agreement> {
  claim every measure in @measures {
    if measure is :agreed(agreement) { result.has(agreement) }
  }

  claim every agreement in result { @measures.has(:agreed(agreement)) }

  @measures.filter_map(measure => if measure is :agreed(agreement) { copy agreement } else { none })
}

pub fn Section.has_same_agreements(self, other: Section) -> Bool {
  @shape == other.shape and @keeps_agreements_of(other) and other.keeps_agreements_of(self)
}

pub type Stage = transcribing | disputed | deadlocked | agreed

pub fn Section.stage(self) -> Stage {
  if @measures.all(measure => measure is :agreed(_)) { return :agreed }
  if @players.size < 2 { return :transcribing }
  if @players.size < max_versions { :disputed } else { :deadlocked }
}

// Two players transcribe a section side by side. A dispute then goes to one player at a time.
pub fn Section.players_wanted(self) -> Int {
  match @stage() {
    :transcribing => 2 - @players.size
    :disputed => 1
    :deadlocked | :agreed => 0
  }
}

pub data UnsignedReading { measure: Int, tuning: Tuning, notes: List<Note> }

fn unsigned(reading: Reading, measure: Int) -> UnsignedReading {
  UnsignedReading { measure, tuning: reading.tuning, notes: reading.notes }
}

// Whoever settles a dispute sees what the others heard, but not who they are.
pub fn Section.disputed_readings(self) -> List<UnsignedReading> {
  if @stage() != :disputed { return [] }

  var found = List<UnsignedReading>()
  for index, measure in @measures {
    :open(readings) = measure else continue
    found.append(readings.map(reading => unsigned(reading, index + 1)))
  }

  found
}

// They also see the earlier reading of each agreed measure, which their own notes have to fit.
pub fn Section.agreed_readings(self) -> List<UnsignedReading> {
  if @stage() != :disputed { return [] }

  var found = List<UnsignedReading>()
  for index, measure in @measures {
    if measure is :agreed(agreement) { found.push(unsigned(agreement.first, index + 1)) }
  }

  found
}

spec fn differ_only_in_name(a: Reading, b: Reading) -> Bool {
  identical(a.tuning, b.tuning) and identical(a.notes, b.notes)
}

// The same notes were sent in the same order, whoever sent them.
pub spec fn Section.differs_only_in_names(self, other: Section) -> Bool {
  @shape == other.shape and @players.size == other.players.size and every i in 0..@measures.size {
    match (@measures[i], other.measures[i]) {
      (:open(ours), :open(theirs)) => ours.size == theirs.size
        and every j in 0..ours.size { differ_only_in_name(ours[j], theirs[j]) }
      (:agreed(ours), :agreed(theirs)) => differ_only_in_name(ours.first, theirs.first)
      else => false
    }
  }
}

pub type Refusal = already_transcribed | already_claimed | no_place

// Says why a player can't claim this section, given the players who hold claims on it now.
pub fn Section.refusal(self, player: Str, holders: [Text]) -> Refusal? {
  claim if result is none { not @players.has(player) and not holders.has(player) }

  if @players.has(player) { return :already_transcribed }
  if holders.has(player) { return :already_claimed }
  if holders.size >= @players_wanted() { :no_place } else { none }
}

pub fn Section.keeps_agreements_of(self, earlier: Section) -> Bool {
  @measures.size == earlier.measures.size and every i in 0..@measures.size {
    earlier.measures[i] is :open(_) or @measures[i] == earlier.measures[i]
  }
}

// Whether this is `earlier` with one more version, from a player who's new to it.
pub fn Section.adds_version_to(self, earlier: Section, player: Str) -> Bool {
  @shape == earlier.shape
    and not earlier.players.has(player)
    and @players == earlier.players + [player]
    and every i in 0..@measures.size { @measures[i].adds_reading_to(earlier.measures[i], player) }
}

// Takes the passage as this player's version of each measure that's still open.
pub fn Section.submit(edit self, player: Str, version: Passage) {
  require not @players.has(player), version.length == @shape.ticks()
  claim @shape == old @shape and @players == old @players + [player]
  claim @keeps_agreements_of(old self)
  claim @adds_version_to(old self, player)

  // Each open measure takes the notes that start in it, and is agreed if they match anyone's.
  claim every i in 0..@measures.size {
    if (old @measures)[i] is :open(earlier) {
      @measures[i].latest() is some(reading)
        and reading.tuning == version.tuning
        and reading.notes == version.notes.filter(note => @shape.measure_number(note) == i + 1)
        and (@measures[i] is :agreed(_))
          == any other in earlier { sound_alike(other.notes, reading.notes) }
    }
  }

  @players.push(player)
  for index in 0..@measures.size {
    reading = Reading {
      player,
      tuning: copy version.tuning,
      notes: @shape.notes_in(index, version.notes),
    }

    @measures[index] = @measures[index].with_reading(reading)
  }
}
