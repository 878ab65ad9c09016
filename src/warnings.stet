// What a tablature warns of in a section.
import ./agreed_section { AgreedSection }
import ./arrangement { Arrangement }
import ./dropped_links { lists_dropped_links, measures_with_dropped_links }
import ./fingers { lists_too_many_fingers, measures_with_too_many_fingers }
import ./out_of_reach { lists_out_of_reach }

// Each list has the numbers of the measures to warn of.
pub data Warnings { out_of_reach: List<Int>, links_dropped: List<Int>, too_many_fingers: List<Int> }

pub spec fn Warnings.are_exact(self, picked: Arrangement, section: AgreedSection) -> Bool {
  lists_out_of_reach(@out_of_reach, picked.passage.notes, section)
    and lists_dropped_links(@links_dropped, picked.passage.notes, picked.players, section)
    and lists_too_many_fingers(@too_many_fingers, picked.passage.notes, section.shape)
}

// What's out of reach is known already, since it's the one warning that helps to pick a candidate.
pub fn Warnings.new(picked: Arrangement, section: AgreedSection) -> Warnings {
  proved require lists_out_of_reach(picked.out_of_reach, picked.passage.notes, section)
  claim result.are_exact(picked, section)

  Warnings {
    out_of_reach: picked.out_of_reach,
    links_dropped: measures_with_dropped_links(picked.passage.notes, picked.players, section),
    too_many_fingers: measures_with_too_many_fingers(picked.passage.notes, section.shape),
  }
}

spec fn lists_played(shown: [Int], all: [Int], stops_after: Int?) -> Bool {
  if stops_after is some(last) {
    shown == all.filter(number => number <= last)
  } else {
    shown == all
  }
}

pub spec fn Warnings.are_played_part_of(self, whole: Warnings, stops_after: Int?) -> Bool {
  lists_played(@out_of_reach, whole.out_of_reach, stops_after)
    and lists_played(@links_dropped, whole.links_dropped, stops_after)
    and lists_played(@too_many_fingers, whole.too_many_fingers, stops_after)
}

// Leaves out the measures after this one.
pub fn Warnings.up_to(self, last: Int) -> Warnings {
  Warnings {
    out_of_reach: @out_of_reach.filter(number => number <= last),
    links_dropped: @links_dropped.filter(number => number <= last),
    too_many_fingers: @too_many_fingers.filter(number => number <= last),
  }
}

// Returns the end of a section's heading, such as " (links dropped: 2, 3)".
pub fn Warnings.to_text(self) -> Text {
  labeled("measures out of reach", @out_of_reach)
    + labeled("links dropped", @links_dropped)
    + labeled("too many fingers", @too_many_fingers)
}

fn labeled(label: Str, measures: [Int]) -> Text {
  if measures.is_empty() { return "" }
  " ({label}: {measures.map(number => "{number}").join(", ")})"
}
