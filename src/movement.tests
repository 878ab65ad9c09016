import ./samples { fretted }

fn staying(fret: Fret) -> HandPath { HandPath { first: fret, last: fret } }

test "the hand's position ignores open strings" {
  notes = [
    fretted(6, 0),
    fretted(5, 7, 480),
    fretted(4, 5, 480),
    fretted(3, 9, 960),
    fretted(1, 0, 1440),
  ]
  expect path_of_measure(notes) == HandPath { first: 5, last: 9 }
  expect shift(path_of_measure([fretted(6, 0)]), staying(12)) == 0
}

test "it looks past the next join" {
  options: List<List<HandPath>> = [
    [staying(1), staying(10)],
    [staying(1), staying(12)],
    [staying(12)],
  ]
  expect least_movement(options, [0, 1, 2]) == [1, 1, 0]
}

test "a piece that's played twice running has to join itself" {
  climbing = HandPath { first: 1, last: 9 }
  expect least_movement([[climbing, staying(7)], [staying(9)]], [0, 1]) == [0, 0]
  expect least_movement([[climbing, staying(7)], [staying(9)]], [0, 0, 1]) == [1, 0]
}

fn total_movement(options: [List<HandPath>], order: [Size], picks: [Size]) -> Int {
  var total = 0, hand: Fret? = none
  for piece in order {
    path = options[piece][picks[piece]]
    if hand is some(from) and path.first is some(to) { total += max(from, to) - min(from, to) }
    total += path.inside
    hand = path.last
  }

  total
}

// Tries every combination.
fn least_possible(options: [List<HandPath>], order: [Size], picks: List<Size>) -> Int {
  paths = options.get(picks.size) else return total_movement(options, order, picks)
  totals = List.filled_by(paths.size, pick => least_possible(options, order, picks + [pick]))
  totals.min() else panic("a piece has no options")
}

type Piece = Size where it < 5

test "no other choice moves the hand less" (
  drawn: [[(Fret?, Fret?, Piece); 3]; 5],
  played: List<Piece>,
) {
  options =
    drawn.map(paths => paths.map(((first, last, inside)) => HandPath { first, last, inside }))
  order = played.map(piece => Size(piece))
  expect total_movement(options, order, least_movement(options, order))
    == least_possible(options, order, [])
}

type Few = Int where 0 <= it <= 2

// Without links, a tie goes to the choice that moves least before its last piece, then before the
// piece before that, and so on, and then to the earlier options.
fn rank(options: [List<HandPath>], order: [Size], picks: List<Size>) -> List<Int> {
  links = order.sum(piece => options[piece][picks[piece]].links)
  var key: List<Int> = [total_movement(options, order, picks), -links]
  for count in reverse 1..options.size {
    runs = order.split_where(piece => piece >= count)
    key.push(runs.sum(run => total_movement(options, run, picks)))
  }

  key + picks.map(pick => Int(pick))
}

test "links break a tie in movement, and leave any other tie as it was" (
  drawn: [[(Few, Few, Few); 2]; 5],
  played: List<Piece>,
) {
  options = drawn.map(paths => paths.map(((first, last, links)) => HandPath { first, last, links }))
  order = played.map(piece => Size(piece))
  choices = List.filled_by(32, bits => List.filled_by(5, piece => Size((bits >> piece) & 1)))
  expect least_movement(options, order) == choices.min_by(picks => rank(options, order, picks))
}
