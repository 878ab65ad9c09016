// Ways to play one agreed section in the joined song's tuning.
import ./agreed_section { AgreedSection, players_of }
import ./agreement { Agreement, Reading, sound_alike }
import ./dropped_links { has_only_picked_links, links_dropped, lists_dropped_links }
import ./effort { Effort }
import ./fingering { Unplayable, refinger }
import ./linking { with_links }
import ./movement { HandPath, Playing, least_movement, path_of_measure, shift }
import ./out_of_reach { measures_out_of_reach, warns_exactly }
import ./passage { Note, Passage }
import ./section { Shape }
import ./stretches { Trust, Writers }
import ./tuning { Tuning }

// These notes sound everything that was agreed, at the agreed time, and nothing else.
pub spec fn is_faithful(notes: [Note], measures: [Agreement]) -> Bool {
  (every note in notes {
    any measure in measures {
      any agreed in measure.first.notes { note.sound == agreed.sound }
    }
  })
    and (every measure in measures {
      every agreed in measure.first.notes {
        any note in notes { note.sound == agreed.sound }
      }
    })
}

// `players` says whose version each measure came from. `out_of_reach` and `links_dropped` number
// the measures to warn of. `had_slip` says that a thorough join refingered a slip.
pub data Arrangement {
  passage: Passage,
  players: List<Text>,
  path: HandPath,
  out_of_reach: List<Int>,
  links_dropped: List<Int>,
  had_slip: Bool,
}

pub spec fn Arrangement.plays(self, section: AgreedSection, tuning: Tuning) -> Bool {
  @passage.tuning == tuning
    and @passage.length == section.shape.ticks()
    and is_faithful(@passage.notes, section.measures)
    and warns_exactly(@out_of_reach, @passage.notes, section)
    and has_only_picked_links(@passage.notes, @players, section)
    and lists_dropped_links(@links_dropped, @passage.notes, @players, section)
}

pub fn Arrangement.is_within_reach(self) -> Bool { @out_of_reach.is_empty() }

pub data UnplayableMeasure { section: Text, measure: Int }

// Returns the candidates to pick among, which are just those within reach if there are any.
pub fn arrangements(
  section: AgreedSection,
  tuning: Tuning,
  effort: Effort = :thorough,
) -> List<Arrangement> {
  claim if succeeds {
    every arrangement in result { arrangement.plays(section, tuning) }
  }

  // A doubling that only one player has wasn't agreed, so it mustn't stand in the way.
  var found = candidates(section, section.measures, tuning, effort) catch obstacle {
    measures = section.without_lone_doublings() else fail obstacle
    return prefer_within_reach(candidates(section, measures, tuning, effort))
  }

  is_too_wide = not found.any(each => each.is_within_reach())
  if effort == :thorough and is_too_wide and section.without_lone_doublings() is some(measures) {
    undoubled = candidates(section, measures, tuning, effort)
    if undoubled.any(each => each.is_within_reach()) { found = undoubled }
  }

  prefer_within_reach(found)
}

// The last resort for a section that's short of strings for a pitch that both players doubled.
pub fn arrangements_without_doublings(
  section: AgreedSection,
  tuning: Tuning,
  effort: Effort,
) -> List<Arrangement> {
  claim if succeeds {
    every arrangement in result { arrangement.plays(section, tuning) }
  }

  prefer_within_reach(candidates(section, section.without_any_doublings(), tuning, effort))
}

fn prefer_within_reach(take found: List<Arrangement>) -> List<Arrangement> {
  if found.any(each => each.is_within_reach()) { found.retain(each => each.is_within_reach()) }
  found
}

spec fn differ_only_in_doublings(a: [Agreement], b: [Agreement]) -> Bool {
  a.size == b.size and every i in 0..a.size { a[i].lacks_only_doublings_of(b[i]) }
}

// Returns an arrangement of each version that can be played in this tuning. Those that need the
// least refingering come first, so that they win ties, and those that had a slip come last. The
// notes come from `measures`, but the section's own readings say which stretches were written.
pub fn candidates(
  section: AgreedSection,
  measures: [Agreement],
  tuning: Tuning,
  effort: Effort = :thorough,
) -> List<Arrangement> {
  proved require differ_only_in_doublings(measures, section.measures)
  claim if succeeds {
    every arrangement in result { arrangement.plays(section, tuning) }
  }

  var versions = versions_of(measures, effort)
  versions.sort_by_int(version => version.count(reading => reading.tuning != tuning))

  var found = List<Arrangement>(), obstacle: Note? = none
  for version in versions {
    arrangement = arrange(section, version, tuning, effort) catch Unplayable { note } {
      obstacle = note
      continue
    }

    found.push(arrangement)
  }

  found.sort_by(arrangement => arrangement.had_slip)
  if found.is_empty() and obstacle is some(note) {
    fail UnplayableMeasure { section: section.name, measure: section.shape.measure_number(note) }
  }

  found
}

// There's a reading of each measure, with the sounds that were agreed for it, and only notes that
// its player wrote.
spec fn is_version_of(readings: [Reading], measures: [Agreement]) -> Bool {
  readings.size == measures.size and every i in 0..measures.size {
    sound_alike(readings[i].notes, measures[i].first.notes)
      and measures[i].reading_by(readings[i].player) is some(own)
      and every note in readings[i].notes { own.notes.has(note) }
  }
}

// These notes have just the readings' sounds, and no link that the readings lack.
spec fn is_fingering_of(notes: [Note], readings: [Reading]) -> Bool {
  (every note in notes {
    any reading in readings {
      any written in reading.notes {
        note.sound == written.sound and (note.link is none or note.link == written.link)
      }
    }
  })
    and (every reading in readings {
      every written in reading.notes {
        any note in notes { note.sound == written.sound }
      }
    })
}

proof fn plays_agreed_notes(
  notes: [Note],
  readings: [Reading],
  players: [Text],
  section: AgreedSection,
) {
  require is_version_of(readings, section.measures), is_fingering_of(notes, readings)
  require players == readings.map(reading => reading.player)

  claim is_faithful(notes, section.measures)
  claim has_only_picked_links(notes, players, section)
}

fn arrange(
  section: AgreedSection,
  readings: [Reading],
  tuning: Tuning,
  effort: Effort,
) -> Arrangement {
  proved require is_version_of(readings, section.measures)
  claim if succeeds { result.plays(section, tuning) }

  written = readings.flat_map(reading => copy reading.notes)
  players = readings.map(reading => reading.player)
  writers = Writers { section, players }

  // Refingering a slip may be slow, so a quick join takes each player at their word.
  trust: Trust = if effort == :quick { :one_player(writers) } else { :two_players(writers) }
  plain = refinger(written, trust, tuning, section.shape.ticks())
  passage = with_links(written, trust, plain, effort)
  proof plays_agreed_notes(passage.notes, readings, players, section)
  Arrangement {
    passage,
    players,
    path: hand_path(passage, section.shape, players),
    out_of_reach: measures_out_of_reach(passage.notes, section),
    links_dropped: links_dropped(passage.notes, players, section),
    had_slip: trust is :two_players(_) and writers.has_slip(written),
  }
}

spec fn is_agreed(version: [Reading], measures: [Agreement]) -> Bool {
  version.size == measures.size and every i in 0..measures.size {
    version[i] == measures[i].first or version[i] == measures[i].second
  }
}

// Each player's version has their own reading wherever that was agreed, and its gaps are filled
// with the readings that are nearest to hand. But a gap at either end also joins other sections, so
// its other reading makes a version too.
fn versions_of(measures: [Agreement], effort: Effort) -> List<List<Reading>> {
  claim every version in result { is_agreed(version, measures) }

  var nearest = List<List<Reading>>(), others = List<List<Reading>>()
  for lead in players_of(measures) {
    invariant every each in nearest { is_agreed(each, measures) }
    invariant every each in others { is_agreed(each, measures) }

    choices = measures.map(agreement => choices_for(lead, agreement))
    version = nearest_to_hand(choices)
    if effort == :thorough { others.append(with_other_ends(version, choices)) }
    nearest.push(version)
  }

  var versions = nearest + others, seen = Set<List<Text>>()
  versions.retain(version => seen.add(version.map(reading => reading.player)))
  versions
}

spec fn is_among(version: [Reading], choices: [List<Reading>]) -> Bool {
  version.size == choices.size and every i in 0..choices.size { choices[i].has(version[i]) }
}

fn with_other_ends(version: [Reading], choices: [List<Reading>]) -> List<List<Reading>> {
  claim every other in result { is_among(other, choices) }

  var found = List<List<Reading>>()
  end = choices.size - 1
  for first in choices[0] {
    for last in choices[end] {
      if first.player == version[0].player and last.player == version[end].player { continue }
      var pinned = copy choices
      pinned[0] = [first]
      pinned[end] = [last]
      found.push(nearest_to_hand(pinned))
    }
  }

  found
}

// Takes one reading for each measure, so as to move the hand least over the bar lines.
fn nearest_to_hand(choices: [List<Reading>]) -> List<Reading> {
  claim is_among(result, choices)

  paths = choices.map(readings => readings.map(reading => path_of_measure(reading.notes)))
  picks = least_movement(paths, List.filled_by(choices.size, i => Playing { piece: i }))
  List.filled_by(choices.size, i => choices[i][picks[i]])
}

fn choices_for(lead: Str, agreement: Agreement) -> List<Reading> {
  if agreement.reading_by(lead) is some(own) { [own] } else { agreement.readings() }
}

// Inside a section, there's a join wherever one player's measure follows another's.
fn hand_path(passage: Passage, shape: Shape, players: [Text]) -> HandPath {
  starts = List.filled_by(players.size + 1, i => {
    passage.notes.partition_point(note => shape.measure_number(note) <= i)
  })

  paths =
    List.filled_by(players.size, i => path_of_measure(passage.notes[starts[i]..starts[i + 1]]))
  var inside = 0
  for i in 1..paths.size {
    if players[i - 1] != players[i] { inside += shift(paths[i - 1], paths[i]) }
  }

  links = passage.notes.count(note => note.link is not none)
  end = paths.size - 1
  at_bar_lines = paths[..end].map(path => path.last)
  HandPath { first: paths[0].first, last: paths[end].last, inside, links, at_bar_lines }
}
