// Puts the players' links into a section that has been fingered without them.
import ./fingering { Written }
import ./passage { Note, Passage }

// `plain` has to be a fingering of the written notes, in their order.
pub fn with_links(written: [Written], take plain: Passage) -> Passage {
  require written.size == plain.notes.size
  claim result.tuning == (old plain).tuning and result.length == (old plain).length
  claim result.notes.size == written.size and every i, note in result.notes {
    note.sound == (old plain).notes[i].sound
      and (note.link is none or note.link == written[i].note.link)
  }

  proved require every note in plain.notes { note.link is none }

  if written.all(each => each.note.link is none) { return plain }
  notes = List.filled_by(written.size, at => Note {
    ..plain.notes[at],
    link: if keeps_link(written[at], plain.notes[..at + 1]) { written[at].note.link } else { none },
  })

  Passage(plain.tuning, plain.length, notes) catch _ { panic("the kept links can't be played") }
}

// The last of `played` is the written note, as it's fingered now.
fn keeps_link(written: Written, played: [Note]) -> Bool {
  link = written.note.link else return false
  note = played[played.size - 1]
  from =
    played[..played.size - 1].last_where(other => other.string == note.string) else return false
  link.joins(from, note)
}
