// Chooses among ways to play the pieces of a song, so that the hand moves little where they join.
import ./passage { Note }
import ./section { MeasureNumber, Shape }
import ./tuning { Fret }

// The choice is the best possible unless more plans than this differ in ways that later joins see.
const max_plans = 1_024

// The hand is at a chord's lowest fret. With only open strings or silence, it's free.
fn hand_position(chord: [Note]) -> Fret? { chord.min_by(note => note.fret)?.fret }

// Where the hand is as a piece begins and ends, and how far it moves at any joins inside it.
// `links` counts the links that it serves, which break ties. `at_bar_lines` has where the hand is
// as each measure but the last ends.
pub data HandPath {
  first: Fret?,
  last: Fret?,
  inside: Int = 0,
  links: Int = 0,
  at_bar_lines: List<Fret?> = [],
}

fn HandPath.end(self, stops_after: MeasureNumber?) -> Fret? {
  if stops_after is some(number) { @at_bar_lines[number - 1] } else { @last }
}

// `stops` has the measures that the piece's short repeats stop after.
pub fn HandPath.has_ends_of(self, other: HandPath, stops: [MeasureNumber]) -> Bool {
  @first == other.first and @last == other.last and stops.all(stop => @end(stop) == other.end(stop))
}

// One time that a piece is played. A short repeat stops after one of its measures.
pub data Playing { piece: Size, stops_after: MeasureNumber? = none }

// The notes have to be in order of their starts.
pub fn path_of_measure(notes: [Note]) -> HandPath {
  fretted = notes.filter(note => note.fret > 0)
  chords = fretted.chunks_by(note => note.sound.start)
  if chords.is_empty() { return HandPath { first: none, last: none } }
  HandPath { first: hand_position(chords[0]), last: hand_position(chords[chords.size - 1]) }
}

// `players` says whose each measure is. There's a join wherever one's follows another's.
pub fn path_of_section(notes: [Note], shape: Shape, players: [Text]) -> HandPath {
  starts = List.filled_by(players.size + 1, i => {
    notes.partition_point(note => shape.measure_number(note) <= i)
  })

  paths = List.filled_by(players.size, i => path_of_measure(notes[starts[i]..starts[i + 1]]))
  var inside = 0
  for i in 1..paths.size {
    if players[i - 1] != players[i] { inside += shift(paths[i - 1], paths[i]) }
  }

  links = notes.count(note => note.link is not none)
  end = paths.size - 1
  at_bar_lines = paths[..end].map(path => path.last)
  HandPath { first: paths[0].first, last: paths[end].last, inside, links, at_bar_lines }
}

// Returns how many frets the hand moves from where one piece stops to the start of the next.
fn shift(from: HandPath, to: HandPath, stops_after: MeasureNumber? = none) -> Int {
  if (from.end(stops_after), to.first) is (some(last), some(first)) {
    (last - first).abs()
  } else {
    0
  }
}

// A choice for each of the first few pieces, and the movement within and between those.
// `turn` is its place among the plans that were made with it, and breaks the ties that links don't.
data Plan { picks: List<Size>, movement: Int, links: Int, turn: Int }

// Picks one option for each piece, which is used wherever `order` has that piece. A short repeat
// counts as a whole one, apart from where it leaves the hand.
pub fn least_movement(options: [List<HandPath>], order: [Playing]) -> List<Size> {
  require options.all(paths => not paths.is_empty())

  // A join is counted when the later of its two pieces is chosen.
  var joins = List.filled(options.size, List<(Playing, Size)>())
  var needed_until = List.filled(options.size, 0)
  for i in 1..order.size {
    (from, to) = (order[i - 1], order[i].piece)
    (earlier, later) = (min(from.piece, to), max(from.piece, to))
    joins[later].push((from, to))
    needed_until[earlier] = max(needed_until[earlier], later)
  }

  var plans: List<Plan> = [Plan { picks: [], movement: 0, links: 0, turn: 0 }]
  for piece, paths in options {
    plays = order.count(each => each.piece == piece)
    var longer = List<Plan>()
    for plan in plans {
      for pick, path in paths {
        picks = plan.picks + [pick]
        at_joins = joins[piece].sum(((from, to)) => {
          shift(options[from.piece][picks[from.piece]], options[to][picks[to]], from.stops_after)
        })

        longer.push(Plan {
          picks,
          movement: plan.movement + plays * path.inside + at_joins,
          links: plan.links + plays * path.links,
          turn: longer.size,
        })
      }
    }

    still_needed = List.filled_by(piece + 1, i => i).filter(i => needed_until[i] > piece)
    plans = best_plans(longer, still_needed)
  }

  plans[0].picks
}

// Of plans that agree on the pieces with joins still to count, only the cheapest can win.
fn best_plans(take plans: List<Plan>, still_needed: [Int]) -> List<Plan> {
  plans.sort_by(plan => (plan.movement, -plan.links))
  var best = List<Plan>(), seen = Set<List<Size>>()
  for plan in take plans {
    if seen.add(still_needed.map(piece => plan.picks[piece])) { best.push(plan) }
    if best.size == max_plans { break }
  }

  // Having its links earlier in the song mustn't put a plan ahead in a later tie.
  best.sort_by(plan => (plan.movement, plan.turn))
  best
}
