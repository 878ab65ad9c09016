// Writes a tablature as a page of plain text.
import ./assembly { Tablature }
import ./joining { PlayedSection }
import ./staff

pub fn draw(tablature: Tablature) -> Text {
  Tablature { song, joined, credits, .. } = tablature
  var page = "{song.title} - {song.artist}\nTuning: {joined.tuning}\n\n"
  for section in joined.played {
    page.add("{heading(section)}\n")
    page.add(staff.draw(section.arrangement.passage, section.played_shape()))
  }

  page + credits.to_text()
}

fn heading(section: PlayedSection) -> Text {
  "[{section.name}] {section.shape.beats}/{section.shape.beat_unit}"
    + (section.stops_after.map(number => " (stops after measure {number})") else "")
    + section.played_warnings().to_text()
}
