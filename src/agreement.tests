import ./named_tunings { drop_d, standard }
import ./samples { bent, fretted, note_in, tuned }

fn by_player(player: Str, notes: [Note]) -> Reading {
  Reading { player, tuning: tuned(standard), notes: copy notes }
}

fn agree(a: [Note], b: [Note]) -> Bool { by_player("ann", a).agrees_with(by_player("bo", b)) }

test "fingering, tuning and the order of notes make no difference" {
  ann = by_player("ann", [fretted(6, 0), fretted(1, 0)])
  bo = Reading {
    player: "bo",
    tuning: tuned(drop_d),
    notes: [note_in(tuned(drop_d), 2, 5), note_in(tuned(drop_d), 6, 2)],
  }

  expect ann.agrees_with(bo)
}

test "a pitch, a start, a length or an extra note does" {
  expect not agree(
    [fretted(1, 0)],
    [each(fretted(1, 1), fretted(1, 12), fretted(1, 0, 1, 479), fretted(1, 0, 0, 481))],
  )
  expect not agree([fretted(1, 0)], [fretted(1, 0), fretted(2, 0)])
  expect not agree([fretted(1, 0)], [])
}

test "a bend counts as pitch, and so a bent note doesn't double a plain one" {
  (plain, whole_tone) = (fretted(3, 7), bent(fretted(3, 7), 2))
  expect agree([whole_tone], [bent(fretted(2, 3), 2)])
  expect not agree([whole_tone], [each(plain, bent(plain, 1), fretted(3, 9))])
  expect not agree([whole_tone], [whole_tone, fretted(2, 3)])
}

test "two silent measures agree, and so does a unison with a single note" {
  expect agree([], [])
  expect agree([fretted(1, 0), fretted(2, 5)], [fretted(1, 0)])
}

test "a third reading settles a dispute for the one that it matches, and that's final" {
  (ann, bo, cy) = (
    by_player("ann", [fretted(1, 0)]),
    by_player("bo", [fretted(1, 1)]),
    by_player("cy", [fretted(2, 6)]),
  )
  disputed = Measure.open([]).with_reading(ann).with_reading(bo)
  expect disputed == :open([ann, bo])

  settled = disputed.with_reading(cy)
  expect settled == :agreed(Agreement { first: bo, second: cy })
  expect settled.with_reading(by_player("di", ann.notes)) == settled
}

test "nobody agrees with themselves" {
  ann = by_player("ann", [fretted(1, 0)])
  expect Measure.open([ann]).with_reading(ann) is :open(_)
}

test "a measure gains one reading, under its own player's name, and keeps the others" {
  (ann, bo) = (by_player("ann", [fretted(1, 0)]), by_player("bo", [fretted(1, 1)]))
  (cy, di) = (by_player("cy", bo.notes), by_player("di", bo.notes))
  (disputed, settled) =
    (Measure.open([ann, bo]), Measure.agreed(Agreement { first: bo, second: cy }))
  expect Measure.open([ann, bo, cy]).adds_reading_to(disputed, "cy")
  expect settled.adds_reading_to(disputed, "cy") and settled.adds_reading_to(settled, "di")

  forgeries: List<Measure> = [
    disputed,
    :open([ann, bo, di]),
    :open([ann, cy]),
    :open([bo, ann, cy]),
    :open([ann, bo, cy, cy]),
    :open([by_player("ann", []), bo, cy]),
    :agreed(Agreement { first: bo, second: di }),
    :agreed(Agreement { first: di, second: cy }),
    :agreed(Agreement { first: by_player("ann", bo.notes), second: cy }),
  ]

  for forged in forgeries { expect not forged.adds_reading_to(disputed, "cy") }
  expect not Measure.agreed(Agreement { first: bo, second: di }).adds_reading_to(settled, "di")
}
