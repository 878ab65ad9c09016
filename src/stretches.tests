import random
import ./drawn_songs { draw_song }
import ./out_of_reach { measures_out_of_reach }
import ./samples { submitted }

test "a slip is just a stretch that would be warned of as its player wrote it" (seed: u32) {
  var rng = random.new(seed)
  for drawn in draw_song(edit rng).sections {
    section = submitted(drawn)
    is_warned_of = players_of(section.measures).any(player => {
      own = section.readings().filter(reading => reading.player == player)
      not measures_out_of_reach(own.flat_map(reading => copy reading.notes), section).is_empty()
    })

    expect has_slips(section) == is_warned_of
  }
}
