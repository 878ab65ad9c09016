// Fills the gaps that a player's version has where they lost a measure, or didn't send it.
import ./agreed_section { players_of }
import ./agreement { Agreement, Reading }
import ./effort { Effort }
import ./movement { Playing, least_movement, path_of_measure }

// One agreed reading of each of a section's measures. They may be several players'.
pub type Mix = List<Reading>

spec fn is_agreed(mix: [Reading], measures: [Agreement]) -> Bool {
  mix.size == measures.size
    and every i in 0..measures.size { mix[i] == measures[i].first or mix[i] == measures[i].second }
}

// Each player leads a mix, which has their own reading wherever that was agreed. Its gaps are
// filled with the readings that are nearest to hand. But a gap at either end also joins other
// sections, so its other reading makes a mix too.
pub fn mixes_of(measures: [Agreement], effort: Effort) -> List<Mix> {
  claim every mix in result { is_agreed(mix, measures) }

  var nearest = List<Mix>(), others = List<Mix>()
  for lead in players_of(measures) {
    invariant every each in nearest { is_agreed(each, measures) }
    invariant every each in others { is_agreed(each, measures) }

    choices = measures.map(agreement => choices_for(lead, agreement))
    mix = nearest_to_hand(choices)
    if effort == :thorough { others.append(with_other_ends(mix, choices)) }
    nearest.push(mix)
  }

  var mixes = nearest + others, seen = Set<List<Text>>()
  mixes.retain(mix => seen.add(mix.map(reading => reading.player)))
  mixes
}

spec fn is_among(mix: [Reading], choices: [List<Reading>]) -> Bool {
  mix.size == choices.size and every i in 0..choices.size { choices[i].has(mix[i]) }
}

fn with_other_ends(mix: [Reading], choices: [List<Reading>]) -> List<Mix> {
  claim every other in result { is_among(other, choices) }

  var found = List<Mix>()
  end = choices.size - 1
  for first in choices[0] {
    for last in choices[end] {
      if first.player == mix[0].player and last.player == mix[end].player { continue }
      var pinned = copy choices
      pinned[0] = [first]
      pinned[end] = [last]
      found.push(nearest_to_hand(pinned))
    }
  }

  found
}

// Takes one reading for each measure, so as to move the hand least over the bar lines.
fn nearest_to_hand(choices: [List<Reading>]) -> Mix {
  claim is_among(result, choices)

  paths = choices.map(readings => readings.map(reading => path_of_measure(reading.notes)))
  picks = least_movement(paths, List.filled_by(choices.size, i => Playing { piece: i }))
  List.filled_by(choices.size, i => choices[i][picks[i]])
}

fn choices_for(lead: Str, agreement: Agreement) -> List<Reading> {
  if agreement.reading_by(lead) is some(own) { [own] } else { agreement.readings() }
}
