// The tunings that the tests share, as a player names them.

pub const standard = "E2 A2 D3 G3 B3 E4"
pub const drop_d = "D2 A2 D3 G3 B3 E4"
pub const dadgad = "D2 A2 D3 G3 A3 D4"
pub const open_d = "D2 A2 D3 F#3 A3 D4"
pub const open_g = "D2 G2 D3 G3 B3 D4"
pub const capo_1 = "F2 A#2 D#3 G#3 C4 F4"
pub const capo_2 = "F#2 B2 E3 A3 C#4 F#4"
pub const seven_strings = "B1 E2 A2 D3 G3 B3 E4"
