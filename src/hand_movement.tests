// Measures the hand's movement on the notes of joined songs, and compares it with every other
// choice.
import random
import ./arrangement { Arrangement }
import ./candidates { UnplayableMeasure, candidates, shortlist, shortlist_without_doublings }
import ./drawn_songs {
  DrawnSection, Style, Take, Turn, draw_song, guitars, heard_by_either, pick, with_short_repeats,
}
import ./samples { submitted, submitted_song, tuned }

// One measure as it's played: whose it is, the start and fret of each note, and how many are
// linked.
data Bar { player: Text, frets: List<(Int, Int)>, links: Int = 0 }

// From the lowest fret of one measure's last fretted chord to that of the next one's first.
fn travel(from: Bar, to: Bar) -> Int {
  (_, last) = from.fretted().min_by(((start, fret)) => (-start, fret)) else return 0
  (_, first) = to.fretted().min() else return 0
  (last - first).abs()
}

fn Bar.fretted(self) -> List<(Int, Int)> { @frets.filter(((_, fret)) => fret > 0) }

// There's a join where a section begins, and where one player's measure follows another's. A
// short repeat has all of its section's bars here, but the next section follows the last one
// played.
fn movement(played: [List<Bar>], order: [Turn] = []) -> Int {
  var total = 0, previous: Bar? = none
  for at, bars in played {
    for index, bar in bars {
      if previous is some(before) and (index == 0 or before.player != bar.player) {
        total += travel(before, bar)
      }

      previous = bar
    }

    if order.get(at)?.stops_after is some(last) { previous = bars[last - 1] }
  }

  total
}

// Returns each way to take one item from every list.
fn combinations<T: Copy>(choices: [List<T>]) -> List<List<T>> {
  last = choices.last() else return [[]]
  combinations(choices[..choices.size - 1]).flat_map(others => last.map(item => others + [item]))
}

fn bars_of(arrangement: Arrangement, drawn: DrawnSection) -> List<Bar> {
  List.filled_by(drawn.agreed.size, index => {
    notes = arrangement.passage.notes.filter(note => note.sound.start / drawn.bar() == index)
    Bar {
      player: arrangement.players[index],
      frets: notes.map(note => (Int(note.sound.start), Int(note.fret))),
      links: notes.count(note => note.link is not none),
    }
  })
}

fn cost(played: [List<Bar>], order: [Turn]) -> (Int, Int) {
  (movement(played, order), -played.sum(bars => bars.sum(bar => bar.links)))
}

test "no other candidates move the hand less, or as little with more links" (seed: u32) {
  var rng = random.new(seed)
  style = each(Style.all)
  for _ in 0..5 {
    drawn = with_short_repeats(edit rng, draw_song(edit rng, style))
    song = submitted_song(drawn)
    joined = song.join() catch _ { continue }  // whole_songs.tests checks which songs are refused.
    options = List.filled_by(song.sections.size, i => {
      offered = shortlist(song.sections[i], joined.tuning) catch _ {
        shortlist_without_doublings(song.sections[i], joined.tuning, :thorough)
      }

      offered.map(each => bars_of(each, drawn.sections[i]))
    })

    least = combinations(options)
      .map(picks => cost(drawn.order.map(turn => picks[turn.index]), drawn.order))
      .min()
    played = List.filled_by(
      drawn.order.size,
      at => bars_of(joined.played[at].arrangement, drawn.sections[drawn.order[at].index]),
    )
    expect cost(played, drawn.order) == least
  }
}

test "a thorough join plays all that a quick one does, and is only skipped if it's the same" (
  seed: u32,
) {
  var rng = random.new(seed)
  style = each(Style.all)
  for _ in 0..5 {
    song = submitted_song(with_short_repeats(edit rng, draw_song(edit rng, style)))
    if (song.join(:quick) catch _ { none }) is some(quick) {
      expect song.join() == quick or song.may_improve_on(quick, may_retune: true)
    } else {
      expect song.join() fails UnplayableMeasure { .. }
    }

    tuning = tuned(pick(edit rng, guitars).tuning)
    if (song.join_in(tuning, :quick) catch _ { none }) is some(quick) {
      expect song.join_in(tuning) == quick or song.may_improve_on(quick, may_retune: false)
    } else {
      expect song.join_in(tuning) fails UnplayableMeasure { .. }
    }
  }
}

// The movement over all of a section's bar lines, at the frets that each player wrote.
fn written_movement(takes: [Take]) -> Int {
  movement(takes.map(sent => [
    Bar { player: sent.player, frets: sent.notes.map(note => (note.heard.start, note.fret)) },
  ]))
}

test "a player's version is a candidate with each of its ends, and the nearest readings between" (
  seed: u32,
) {
  var rng = random.new(seed)
  for drawn in draw_song(edit rng).sections {
    guitar = pick(edit rng, guitars)
    if not guitar.can_play(drawn.agreed.flat_map(takes => heard_by_either(takes))) { continue }

    (section, tuning) = (submitted(drawn), tuned(guitar.tuning))
    arranged = candidates(section, section.measures, tuning)
    within_reach = arranged.filter(each => each.out_of_reach.is_empty())
    offered = shortlist(section, tuning)
    if not within_reach.is_empty() { expect offered == within_reach }
    if offered.any(each => not each.out_of_reach.is_empty()) { expect offered == arranged }

    found = arranged.map(each => copy each.players)
    var allowed = List<List<Text>>()
    for lead in Set.of(drawn.agreed.flat_map(takes => takes.map(sent => sent.player))) {
      mixes = combinations(drawn.agreed.map(takes => {
        own = takes.filter(sent => sent.player == lead)
        if own.is_empty() { copy takes[..] } else { own }
      }))

      for _, alike in mixes.group_by(takes => (takes[0].player, takes[takes.size - 1].player)) {
        least = alike.map(takes => written_movement(takes)).min()
        nearest = alike
          .filter(takes => written_movement(takes) == least)
          .map(takes => takes.map(sent => sent.player))
        expect nearest.any(players => found.has(players))
        allowed.append(nearest)
      }
    }

    expect found.all(players => allowed.has(players))
  }
}
