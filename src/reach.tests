// Measures the stretches in arranged sections, and compares them with every other fingering.
import random { Rng }
import ./agreed_section { AgreedSection }
import ./agreement { Agreement, Measure, Reading }
import ./candidates { candidates }
import ./drawn_reach { overlap, span }
import ./drawn_songs { Fingered, Guitar, Heard, guitars, pick }
import ./samples { note_in, tuned }
import ./section { Shape }

// What two players both wrote for a measure.
data Bar { players: List<Text>, guitar: Guitar, notes: List<Fingered> }

// One hand shape, whose notes may ring on until the end of the second measure.
fn draw_notes(edit rng: Rng, guitar: Guitar, from: Int, edit free_at: [Int]) -> List<Fingered> {
  var notes = List<Fingered>()
  position = rng.between(1, 14)
  for _ in 0..4 {
    (at, start) = (rng.below(guitar.open.size), from + pick(edit rng, [0, 0, 960]))
    if free_at[at] > start { continue }

    fret = if rng.chance(0.3) { 0 } else { position + pick(edit rng, [0, 0, 1, 2, 3, 6]) }
    free_at[at] = min(start + pick(edit rng, [960, 1920, 3840]), 3840)
    heard = Heard { start, end: free_at[at], pitch: guitar.open[at] + fret }
    notes.push(Fingered { heard, string: at + 1, fret })
  }

  notes.sorted_by(note => note.heard)
}

// Ann and Bo agree on the first measure. The second is theirs too, or Cy's and Di's.
fn draw_bars(edit rng: Rng) -> List<Bar> {
  var bars = List<Bar>(), players: List<Text> = ["ann", "bo"]
  var guitar = pick(edit rng, guitars), free_at = [0; 8]
  for from in [0, 1920] {
    bars.push(Bar { players, guitar, notes: draw_notes(edit rng, guitar, from, edit free_at) })
    if rng.chance(0.5) {
      players = ["cy", "di"]
      guitar = pick(edit rng, guitars)
      free_at = [0; 8]
    }
  }

  bars
}

fn Bar.agreement(self) -> Agreement {
  tuning = tuned(@guitar.tuning)
  notes = @notes.map(note => {
    note_in(tuning, note.string, note.fret, note.heard.start, note.heard.end - note.heard.start)
  })

  var measure = Measure.open([])
  for player in @players {
    measure = measure.with_reading(Reading { player, tuning, notes })
  }

  :agreed(agreement) = measure else panic("the same notes don't agree")
  agreement
}

// Returns the frets of every way to play these notes on this guitar.
pub fn fingerings(notes: [Heard], guitar: Guitar) -> List<List<Int>> {
  var ways: List<List<Int>> = [[]]
  for at, note in notes {
    var longer = List<List<Int>>()
    for strings in ways {
      for string, open in guitar.open {
        is_busy = any i in 0..at { strings[i] == string and overlap(notes[i], note) }
        if 0 <= note.pitch - open <= 24 and not is_busy { longer.push(strings + [string]) }
      }
    }

    ways = longer
  }

  ways.map(strings => List.filled_by(notes.size, i => notes[i].pitch - guitar.open[strings[i]]))
}

// Adds up the frets by which notes that sound together are further apart than `reach`, and than
// their player wrote them. `players` says whose reading each measure came from.
pub fn frets_beyond(reach: Int, frets: [Int], written: [Fingered], players: [Text]) -> Int {
  var total = 0
  for j, b in written {
    for i, a in written[..j] {
      if not overlap(a.heard, b.heard) { continue }
      is_one_hand = players[a.heard.start / 1920] == players[b.heard.start / 1920]
      allowed = if is_one_hand { max(reach, span(a.fret, b.fret)) } else { reach }
      total += max(span(frets[i], frets[j]) - allowed, 0)
    }
  }

  total
}

// Any fret beyond a reach of 5 counts for more than all those beyond 3.
fn overreach(frets: [Int], written: [Fingered], players: [Text]) -> (Int, Int) {
  (frets_beyond(5, frets, written, players), frets_beyond(3, frets, written, players))
}

test "no other fingering of a section stretches the hand less" (seed: u32) {
  var rng = random.new(seed)
  for _ in 0..20 {
    (bars, guitar) = (draw_bars(edit rng), pick(edit rng, guitars))
    written = bars.flat_map(bar => copy bar.notes)
    ways = fingerings(written.map(note => note.heard), guitar)
    if ways.is_empty() { continue }  // whole_songs.tests checks which songs are refused.

    measures = bars.map(bar => bar.agreement())
    section = AgreedSection { name: "verse", shape: Shape { measures: 2 }, measures }
    for found in candidates(section, measures, tuned(guitar.tuning)) {
      frets = found.passage.notes.map(note => Int(note.fret))
      least = ways.map(way => overreach(way, written, found.players)).min()
      expect overreach(frets, written, found.players) == least
    }
  }
}
