// Writes a tablature as JSON.
import format
import json { Json }
import ./assembly { Tablature }
import ./credits { Credits }
import ./joining { PlayedSection }
import ./notation { ShownNote, show_notes, shows_all }
import ./tuning { Tuning }
import ./warnings { Warnings }

data ShownMeasure { number: Int, notes: List<ShownNote> }

data ShownSection {
  name: Text,
  beats: Int,
  beat_unit: Int,
  stops_after: Int?,
  measures: List<ShownMeasure>,
  warnings: format.Flat<Warnings>,
}

data ShownTablature is Json {
  title: Text,
  artist: Text,
  tuning: Tuning,
  sections: List<ShownSection>,
  credits: Credits,
}

pub fn encode(tablature: Tablature) -> Text {
  json.encode(ShownTablature {
    title: tablature.song.title,
    artist: tablature.song.artist,
    tuning: tablature.joined.tuning,
    sections: tablature.joined.played.map(section => show_section(section)),
    credits: tablature.credits,
  })
}

fn show_section(section: PlayedSection) -> ShownSection {
  claim result.name == section.name
    and result.beats == section.shape.beats
    and result.beat_unit == section.shape.beat_unit
    and result.stops_after == section.stops_after
    and result.warnings.value.are_played_part_of(section.warnings, section.stops_after)

  // Each measure that's played shows the notes that start in it, until the last measure ends.
  claim result.measures.size == (section.stops_after else section.shape.measures)
  claim every i, measure in result.measures {
    measure.number == i + 1
      and shows_all(
        measure.notes,
        section.arrangement.passage.notes
          .filter(note => section.shape.measure_number(note) == i + 1)
          .map(note => note.cut_off_at(result.measures.size * section.shape.measure_ticks())),
        section.shape,
      )
  }

  // Nothing rings on into whatever is played next.
  claim every i, measure in result.measures {
    every note in measure.notes {
      note.tick + note.length <= (result.measures.size - i) * section.shape.measure_ticks()
    }
  }

  // No note of a whole section is cut off.
  claim if section.stops_after is none
      and section.arrangement.passage.length == section.shape.ticks() {
    every i, measure in result.measures {
      shows_all(
        measure.notes,
        section.arrangement.passage.notes.filter(
          note => section.shape.measure_number(note) == i + 1
        ),
        section.shape,
      )
    }
  }

  shape = section.played_shape()
  measures = List.filled_by(shape.measures, index => {
    notes = shape.notes_in(index, section.arrangement.passage.notes)
    heard = notes.map(note => note.cut_off_at(shape.ticks()))
    ShownMeasure { number: index + 1, notes: show_notes(heard, shape) }
  })

  ShownSection {
    name: section.name,
    beats: shape.beats,
    beat_unit: shape.beat_unit,
    stops_after: section.stops_after,
    measures,
    warnings: format.Flat { value: section.played_warnings() },
  }
}
