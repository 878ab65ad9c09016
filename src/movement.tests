import ./samples { fretted, whole }

fn staying(fret: Fret) -> HandPath { HandPath { first: fret, last: fret } }

test "the hand's position ignores open strings" {
  notes = [
    fretted(6, 0),
    fretted(5, 7, 480),
    fretted(4, 5, 480),
    fretted(3, 9, 960),
    fretted(1, 0, 1440),
  ]
  expect path_of_measure(notes) == HandPath { first: 5, last: 9 }
  expect shift(path_of_measure([fretted(6, 0)]), staying(12)) == 0
}

test "it looks past the next join" {
  options: List<List<HandPath>> = [
    [staying(1), staying(10)],
    [staying(1), staying(12)],
    [staying(12)],
  ]
  expect least_movement(options, whole([0, 1, 2])) == [1, 1, 0]
}

test "a piece that's played twice running has to join itself" {
  climbing = HandPath { first: 1, last: 9 }
  expect least_movement([[climbing, staying(7)], [staying(9)]], whole([0, 1])) == [0, 0]
  expect least_movement([[climbing, staying(7)], [staying(9)]], whole([0, 0, 1])) == [1, 0]
}

test "a short repeat's seams and links count even if it stops before them" {
  path = HandPath { first: 5, last: 5, at_bar_lines: [5] }
  order = whole([0]) + [Playing { piece: 0, stops_after: 1 }] + whole([1])
  (seamed, further) = (HandPath { ..path, inside: 2 }, HandPath { ..path, at_bar_lines: [8] })
  expect least_movement([[seamed, further], [staying(5)]], order) == [1, 0]

  // The first piece's two links count twice, and so outweigh the second's three.
  low: List<HandPath> = [HandPath { ..path, links: 2 }, HandPath { ..path, at_bar_lines: [8] }]
  high: List<HandPath> = [HandPath { ..staying(8), links: 3 }, staying(5)]
  expect least_movement([low, high], order) == [0, 1]
}

fn total_movement(options: [List<HandPath>], order: [Playing], picks: [Size]) -> Int {
  var total = 0, hand: Fret? = none
  for playing in order {
    path = options[playing.piece][picks[playing.piece]]
    if hand is some(from) and path.first is some(to) { total += max(from, to) - min(from, to) }
    total += path.inside
    ends = path.at_bar_lines + [path.last]
    hand = ends[(playing.stops_after else ends.size) - 1]
  }

  total
}

// Tries every combination.
fn least_possible(options: [List<HandPath>], order: [Playing], picks: List<Size>) -> Int {
  paths = options.get(picks.size) else return total_movement(options, order, picks)
  totals = List.filled_by(paths.size, pick => least_possible(options, order, picks + [pick]))
  totals.min() else panic("a piece has no options")
}

type Piece = Size where it < 5
type Stop = Int where 1 <= it <= 2

test "no other choice moves the hand less" (
  drawn: [[(Fret?, Fret?, Piece, [Fret?; 2]); 3]; 5],
  played: List<(Piece, Stop?)>,
) {
  options = drawn.map(paths => paths.map(((first, last, inside, between)) => {
    HandPath { first, last, inside, at_bar_lines: copy between[..] }
  }))

  order = played.map(((piece, stops_after)) => Playing { piece, stops_after })
  expect total_movement(options, order, least_movement(options, order))
    == least_possible(options, order, [])
}

type Few = Int where 0 <= it <= 2

// Without links, a tie goes to the choice that moves least before its last piece, then before the
// piece before that, and so on, and then to the earlier options.
fn rank(options: [List<HandPath>], order: [Playing], picks: List<Size>) -> List<Int> {
  links = order.sum(each => options[each.piece][picks[each.piece]].links)
  var key: List<Int> = [total_movement(options, order, picks), -links]
  for count in reverse 1..options.size {
    runs = order.split_where(each => each.piece >= count)
    key.push(runs.sum(run => total_movement(options, run, picks)))
  }

  key + picks.map(pick => Int(pick))
}

test "links break a tie in movement, and leave any other tie as it was" (
  drawn: [[(Few, Few, Few); 2]; 5],
  played: List<Piece>,
) {
  options = drawn.map(paths => paths.map(((first, last, links)) => HandPath { first, last, links }))
  order = played.map(piece => Playing { piece })
  choices = List.filled_by(32, bits => List.filled_by(5, piece => Size((bits >> piece) & 1)))
  expect least_movement(options, order) == choices.min_by(picks => rank(options, order, picks))
}
