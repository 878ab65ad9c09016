// A section with an agreement for each of its measures, which is what a song is joined from.
import ./agreement { Agreement, Reading }
import ./section { Shape }

pub data AgreedSection { name: Text, shape: Shape, measures: List<Agreement> }

pub fn AgreedSection.readings(self) -> List<Reading> {
  @measures.flat_map(agreement => agreement.readings())
}

pub fn AgreedSection.has_links(self) -> Bool {
  @measures.any(agreement => has_links(agreement.first) or has_links(agreement.second))
}

fn has_links(reading: Reading) -> Bool { reading.notes.any(note => note.link is not none) }

pub fn players_of(measures: [Agreement]) -> Set<Text> {
  Set.of(measures.flat_map(agreement => [agreement.first.player, agreement.second.player]))
}

pub fn AgreedSection.has_shared_doublings(self) -> Bool {
  @measures.any(agreement => agreement.has_shared_doubling())
}

// Returns the measures without the doublings that only one player has, or none if there are none.
pub fn AgreedSection.without_lone_doublings(self) -> List<Agreement>? {
  measures = @measures.map(agreement => agreement.without_lone_doublings())
  if measures == @measures { none } else { measures }
}

// Returns the measures with every doubled pitch played once, even if both players doubled it.
pub fn AgreedSection.without_any_doublings(self) -> List<Agreement> {
  @measures.map(agreement => agreement.without_any_doublings())
}
