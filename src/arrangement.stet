// Ways to play one agreed section in the joined song's tuning.
import ./agreement { Agreement, Reading }
import ./fingering { Unplayable, Written, refinger }
import ./movement { HandPath, least_movement, path_of_measure, shift }
import ./passage { Note, Passage }
import ./section { Shape }
import ./tuning { Tuning }

// A section with an agreement for each of its measures.
pub data AgreedSection { name: Text, shape: Shape, measures: List<Agreement> }

pub fn AgreedSection.readings(self) -> List<Reading> {
  @measures.flat_map(agreement => agreement.readings())
}

// These notes sound everything that was agreed, at the agreed time, and nothing else.
pub spec fn is_faithful(notes: [Note], measures: [Agreement]) -> Bool {
  (every note in notes {
    any measure in measures {
      any agreed in measure.first.notes { note.sound == agreed.sound }
    }
  })
    and (every measure in measures {
      every agreed in measure.first.notes {
        any note in notes { note.sound == agreed.sound }
      }
    })
}

// `players` says whose version each measure came from.
pub data Arrangement { passage: Passage, players: List<Text>, path: HandPath }

pub spec fn Arrangement.plays(self, section: AgreedSection, tuning: Tuning) -> Bool {
  @passage.tuning == tuning
    and @passage.length == section.shape.ticks()
    and is_faithful(@passage.notes, section.measures)
}

pub data UnplayableMeasure { section: Text, measure: Int }

// Returns an arrangement of each player's version that can be played in this tuning. Those that
// need the least refingering come first, so that they win ties.
pub fn arrangements(section: AgreedSection, tuning: Tuning) -> List<Arrangement> {
  claim if succeeds {
    every arrangement in result { arrangement.plays(section, tuning) }
  }

  arrange_each(section, tuning) catch obstacle {
    // A doubling that only one player has wasn't agreed, so it mustn't stand in the way.
    measures = section.measures.map(agreement => agreement.without_lone_doublings())
    if measures == section.measures { fail obstacle }
    arrange_each(AgreedSection { ..section, measures }, tuning)
  }
}

fn arrange_each(section: AgreedSection, tuning: Tuning) -> List<Arrangement> {
  claim if succeeds {
    every arrangement in result { arrangement.plays(section, tuning) }
  }

  var leads = Set.of(section.readings().map(reading => reading.player)).keys()
  leads.sort_by_int(
    lead => version_of(lead, section.measures).count(reading => reading.tuning != tuning)
  )

  var found = List<Arrangement>(), obstacle: Note? = none
  for lead in leads {
    arrangement = arrange(section, lead, tuning) catch Unplayable { note } {
      obstacle = note
      continue
    }

    found.push(arrangement)
  }

  if found.is_empty() and obstacle is some(note) {
    fail UnplayableMeasure { section: section.name, measure: section.shape.measure_number(note) }
  }

  found
}

fn arrange(section: AgreedSection, lead: Str, tuning: Tuning) -> Arrangement {
  claim if succeeds { result.plays(section, tuning) }

  readings = version_of(lead, section.measures)
  written = readings.flat_map(reading => reading.notes.map(note => Written {
    note,
    player: reading.player,
  }))

  passage = refinger(written, tuning, section.shape.ticks())
  players = readings.map(reading => reading.player)
  Arrangement { passage, players, path: hand_path(passage, section.shape, players) }
}

// Returns the lead's own reading wherever that was agreed. The gaps are filled with the agreed
// readings that are nearest to hand.
fn version_of(lead: Str, measures: [Agreement]) -> List<Reading> {
  claim result.size == measures.size
  claim every i in 0..measures.size {
    result[i] == measures[i].first or result[i] == measures[i].second
  }

  choices = measures.map(agreement => choices_for(lead, agreement))
  paths = choices.map(readings => readings.map(reading => path_of_measure(reading.notes)))
  picks = least_movement(paths, List.filled_by(measures.size, i => Size(i)))
  List.filled_by(measures.size, i => choices[i][picks[i]])
}

fn choices_for(lead: Str, agreement: Agreement) -> List<Reading> {
  if agreement.first.player == lead { return [agreement.first] }
  if agreement.second.player == lead { [agreement.second] } else { agreement.readings() }
}

// Inside a section, there's a join wherever one player's measure follows another's.
fn hand_path(passage: Passage, shape: Shape, players: [Text]) -> HandPath {
  paths = List.filled_by(players.size, i => path_of_measure(shape.notes_in(i, passage.notes)))
  var inside = 0
  for i in 1..paths.size {
    if players[i - 1] != players[i] { inside += shift(paths[i - 1], paths[i]) }
  }

  HandPath { first: paths[0].first, last: paths[paths.size - 1].last, inside }
}
