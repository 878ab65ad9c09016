// Joins a song's agreed sections into one tablature, in one tuning.
import ./agreed_section { AgreedSection, players_of }
import ./arrangement { Arrangement }
import ./candidates { UnplayableMeasure, shortlist, shortlist_without_doublings }
import ./effort { Effort }
import ./movement { Playing, least_movement }
import ./section { MeasureNumber, Shape }
import ./stretches { has_slips }
import ./tuning { Tuning }
import ./warnings { Warnings }

// Each piece in `order` is an index into `sections`.
pub data AgreedSong { sections: List<AgreedSection>, order: List<Playing> }

// The shape, the arrangement and the warnings are the whole section's, even in a short repeat.
// Repeats share their arrangement, since a song may have hundreds of short ones of a long section.
pub data PlayedSection {
  name: Text,
  shape: Shape,
  arrangement: Frozen<Arrangement>,
  warnings: Warnings,
  stops_after: MeasureNumber?,
}

pub spec fn PlayedSection.plays(self, section: AgreedSection, tuning: Tuning) -> Bool {
  @name == section.name
    and @shape == section.shape
    and @arrangement.plays(section, tuning)
    and @warnings.are_exact(@arrangement, section)
}

pub fn PlayedSection.played_shape(self) -> Shape {
  Shape { ..@shape, measures: @stops_after else @shape.measures }
}

pub fn PlayedSection.played_warnings(self) -> Warnings {
  if @stops_after is some(last) { @warnings.up_to(last) } else { @warnings }
}

pub data JoinedSong { tuning: Tuning, played: List<PlayedSection> }

// It follows the outline, sounds just the agreed notes, and has the same fingering at every repeat.
pub spec fn JoinedSong.plays(self, song: AgreedSong) -> Bool {
  @played.size == song.order.size and every i in 0..song.order.size {
    song.sections.get(song.order[i].piece) is some(section)
      and @played[i].plays(section, @tuning)
      and @played[i].stops_after == song.order[i].stops_after
      and every j in 0..i {
        if song.order[j].piece == song.order[i].piece {
          @played[j].arrangement == @played[i].arrangement
        }
      }
  }
}

fn JoinedSong.is_within_reach(self) -> Bool {
  @played.all(section => section.arrangement.is_within_reach())
}

// What becomes of the pitches that both players doubled, in a section that can't play them all.
pub type Doublings = required | once_if_needed

pub fn AgreedSong.join_in(
  self,
  tuning: Tuning,
  effort: Effort = :thorough,
  doublings: Doublings = :once_if_needed,
) -> JoinedSong {
  claim if succeeds { result.tuning == tuning and result.plays(self) }

  options = List.filled_by(@sections.size, i => {
    contenders(@sections[i], @stops_of(i), tuning, effort, doublings)
  })

  prove every i, found in options {
    every option in found { option.plays(@sections[i], tuning) }
  }

  picks = least_movement(options.map(found => found.map(option => option.path)), @order)
  picked = List.filled_by(options.size, i => Frozen.of(options[i][picks[i]]))

  // Fingers are only counted once everything is picked, so they can't sway a choice.
  warnings = List.filled_by(picked.size, i => Warnings(picked[i], @sections[i]))

  played = @order.map(playing => PlayedSection {
    name: @sections[playing.piece].name,
    shape: @sections[playing.piece].shape,
    arrangement: picked[playing.piece],
    warnings: warnings[playing.piece],
    stops_after: playing.stops_after,
  })

  JoinedSong { tuning, played }
}

// Returns the measures that a section's short repeats stop after.
fn AgreedSong.stops_of(self, piece: Size) -> List<MeasureNumber> {
  Set.of(@order.filter(each => each.piece == piece).filter_map(each => each.stops_after)).keys()
}

// Of the candidates that begin, stop and end at the same frets, only the first that moves least and
// then has the most links can be picked. Keeping the rest would take the largest songs past a
// request's memory limit.
fn contenders(
  section: AgreedSection,
  stops: [MeasureNumber],
  tuning: Tuning,
  effort: Effort,
  doublings: Doublings,
) -> List<Arrangement> {
  claim if succeeds {
    every option in result { option.plays(section, tuning) }
  }

  options = shortlist(section, tuning, effort) catch obstacle {
    if doublings == :required or not section.has_shared_doublings() { fail obstacle }
    shortlist_without_doublings(section, tuning, effort)
  }

  var kept = List<Arrangement>()
  for at, option in options {
    best = options.find_min_by(other => {
      (not other.path.has_ends_of(option.path, stops), other.path.inside, -other.path.links)
    })

    if best == at { kept.push(option) }
  }

  kept
}

// Any of the players' tunings that has room for the doublings is better than one that hasn't.
pub fn AgreedSong.join(self, effort: Effort = :thorough) -> JoinedSong {
  claim if succeeds { result.plays(self) }

  @join_in_best_tuning(effort, :required) catch obstacle {
    if not @sections.any(section => section.has_shared_doublings()) { fail obstacle }
    @join_in_best_tuning(effort, :once_if_needed)
  }
}

// Uses the commonest of the players' tunings that leaves nothing out of reach, or else the
// commonest that can play the whole song. If none can, it fails with what stopped the commonest.
fn AgreedSong.join_in_best_tuning(self, effort: Effort, doublings: Doublings) -> JoinedSong {
  claim if succeeds { result.plays(self) }

  var playable: JoinedSong? = none, obstacle: UnplayableMeasure? = none
  for tuning in @tunings_by_use() {
    joined = @join_in(tuning, effort, doublings) catch stopped {
      if obstacle is none { obstacle = stopped }
      continue
    }

    if effort == :quick or joined.is_within_reach() { return joined }
    if playable is none { playable = joined }
  }

  playable else fail (obstacle else panic("a song has no tuning"))
}

// Returns false if a thorough join would only repeat this quick one.
pub fn AgreedSong.may_improve_on(self, quick: JoinedSong, may_retune: Bool) -> Bool {
  // A measure has two players, so any third has a gap at each end.
  if @sections.any(section => players_of(section.measures).size > 2) { return true }
  if @sections.any(section => section.has_links() or has_slips(section)) { return true }
  if quick.is_within_reach() { return false }
  (may_retune and @tunings_by_use().size > 1)
    or @sections.any(section => section.without_lone_doublings() is not none)
}

fn AgreedSong.tunings_by_use(self) -> List<Tuning> {
  used = @sections.flat_map(section => section.readings().map(reading => reading.tuning))
  var tunings = List<Tuning>()
  for tuning in used { tunings.push_unique(tuning) }
  tunings.sort_by_int(tuning => -used.count(each => each == tuning))
  tunings
}
