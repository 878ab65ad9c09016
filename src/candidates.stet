// The arrangements that a join may pick among for one section, with fewer doublings if need be.
import ./agreed_section { AgreedSection }
import ./agreement { Agreement }
import ./arrangement { Arrangement, arrange }
import ./effort { Effort }
import ./fingering { Unplayable }
import ./mixes { mixes_of }
import ./passage { Note }
import ./tuning { Tuning }

pub data UnplayableMeasure { section: Text, measure: Int }

// Returns the candidates to pick among, which are just those within reach if there are any.
pub fn shortlist(
  section: AgreedSection,
  tuning: Tuning,
  effort: Effort = :thorough,
) -> List<Arrangement> {
  claim if succeeds {
    every arrangement in result { arrangement.plays(section, tuning) }
  }

  // A doubling that only one player has wasn't agreed, so it mustn't stand in the way.
  var found = candidates(section, section.measures, tuning, effort) catch obstacle {
    measures = section.without_lone_doublings() else fail obstacle
    return prefer_within_reach(candidates(section, measures, tuning, effort))
  }

  is_too_wide = not found.any(each => each.is_within_reach())
  if effort == :thorough and is_too_wide and section.without_lone_doublings() is some(measures) {
    undoubled = candidates(section, measures, tuning, effort)
    if undoubled.any(each => each.is_within_reach()) { found = undoubled }
  }

  prefer_within_reach(found)
}

// The last resort for a section that's short of strings for a pitch that both players doubled.
pub fn shortlist_without_doublings(
  section: AgreedSection,
  tuning: Tuning,
  effort: Effort,
) -> List<Arrangement> {
  claim if succeeds {
    every arrangement in result { arrangement.plays(section, tuning) }
  }

  prefer_within_reach(candidates(section, section.without_any_doublings(), tuning, effort))
}

fn prefer_within_reach(take found: List<Arrangement>) -> List<Arrangement> {
  if found.any(each => each.is_within_reach()) { found.retain(each => each.is_within_reach()) }
  found
}

spec fn differ_only_in_doublings(a: [Agreement], b: [Agreement]) -> Bool {
  a.size == b.size and every i in 0..a.size { a[i].lacks_only_doublings_of(b[i]) }
}

// Returns an arrangement of each mix that can be played in this tuning. Those that need the
// least refingering come first, so that they win ties, and those that had a slip come last. The
// notes come from `measures`, but the section's own readings say which stretches were written.
pub fn candidates(
  section: AgreedSection,
  measures: [Agreement],
  tuning: Tuning,
  effort: Effort = :thorough,
) -> List<Arrangement> {
  proved require differ_only_in_doublings(measures, section.measures)
  claim if succeeds {
    every arrangement in result { arrangement.plays(section, tuning) }
  }

  var mixes = mixes_of(measures, effort)
  mixes.sort_by_int(mix => mix.count(reading => reading.tuning != tuning))

  var found = List<Arrangement>(), obstacle: Note? = none
  for mix in mixes {
    arrangement = arrange(section, mix, tuning, effort) catch Unplayable { note } {
      obstacle = note
      continue
    }

    found.push(arrangement)
  }

  found.sort_by(arrangement => arrangement.had_slip)
  if found.is_empty() and obstacle is some(note) {
    fail UnplayableMeasure { section: section.name, measure: section.shape.measure_number(note) }
  }

  found
}
