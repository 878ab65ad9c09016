// Hammer-ons, pull-offs and slides.
import ./passage { Bend, Note }
import ./stretches { full_reach, stretch }

pub type LinkKind = hammer | pull | slide

// How a note is reached without picking. It describes the note that its player came from, since
// that one may be in a measure that they lost. The numbers are small because every note has room
// for a link.
pub data Link { kind: LinkKind, from_pitch: u8, from_bend: Bend?, had_open_string: Bool }

// The link can be played between these notes, and they have the pitches that its player linked.
pub spec fn can_join(link: Link, from: Note, to: Note) -> Bool {
  from.string == to.string
    and from.sound.end == to.sound.start
    and from.sound.pitch == link.from_pitch
    and from.sound.bend == link.from_bend
    and (if link.kind == :hammer { to.fret > from.fret })
    and (if link.kind == :pull { to.fret < from.fret })
    and (if link.kind == :slide { to.fret != from.fret and to.fret > 0 and from.fret > 0 })
    and (if link.had_open_string and to.fret > 0 and from.fret > 0 {
      -5 <= to.fret - from.fret <= 5
    })
}

pub fn Link.joins(self, from: Note, to: Note) -> Bool {
  claim result == can_join(self, from, to)

  if from.string != to.string or from.sound.end != to.sound.start { return false }
  if from.sound.pitch != @from_pitch or from.sound.bend != @from_bend { return false }
  if @had_open_string and stretch(from.fret, to.fret) > full_reach { return false }
  match @kind {
    :hammer => from.fret < to.fret
    :pull => from.fret > to.fret
    :slide => from.fret != to.fret and min(from.fret, to.fret) > 0
  }
}
