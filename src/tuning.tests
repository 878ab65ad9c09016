import ./named_tunings { drop_d, standard }
import ./samples { tuned }

expect tuned(standard).pitch_at(6, 0) == 40 and tuned(standard).pitch_at(1, 0) == 64
expect tuned(standard).pitch_at(2, 1) == 60 and tuned(standard).pitch_at(3, 5) == 60
expect tuned(drop_d).pitch_at(6, 2) == 40
expect tuned(standard).pitch_at(7, 0) is none
expect tuned(standard).fret_for(6, 38) is none and tuned(standard).fret_for(6, 65) is none
expect Tuning.read("Eb2 Ab2 Db3 Cb4") == Tuning.read("D#2 G#2 C#3 B3")
expect "{tuned(drop_d)}" == drop_d

test "a tuning that isn't one is refused" {
  expect Tuning.read("E2 A2 D3 {each("", "H3", "G", "G33", "Gx3", "C7", "Cb0", "é")}") is none
  expect Tuning.read("E2 ".repeat(9)) is none
}

test "a tuning reads back as it was written" (tuning: Tuning) {
  expect Tuning.read("{tuning}") == tuning
}
