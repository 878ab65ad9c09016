// The routes that give out a finished song.
import error
import format
import json { Json }
import tasks
import server/http { Request, Response, SignedIn }
import server/verbs { Verbs }
import ./agreed_section { AgreedSection }
import ./candidates { UnplayableMeasure }
import ./credits { Credits, contributions }
import ./effort { Effort }
import ./joining { AgreedSong, JoinedSong, PlayedSection }
import ./movement { Playing }
import ./notation { ShownNote, show_notes, shows_all }
import ./outline { Entry }
import ./staff
import ./state { database, Song, State }
import ./tuning { Tuning }
import ./warnings { Warnings }

pub fn add_routes(edit router: http.Router<Text>) {
  // The largest song takes about a second, or several if it's awkward to refinger. But a contrived
  // tuning, such as eight strings in unison, can make the search for a fingering take minutes.
  // The memory allows for the room that every note has for a bend and a link.
  router.with(http.Options { time_limit: 10s, memory: 384 << 20 }, group => {
    group.read("GET /songs/:id/tablature", show_json)
    group.read("GET /songs/:id/tablature.txt", show_text)
  })
}

data Wanted is http.Query { tuning: Tuning? }
data Tablature { song: Song, joined: JoinedSong, credits: Credits, may_improve: Bool }

// How much of the route's time limit is kept for writing out the tablature.
const time_to_reply = 2s

fn load(request: Request, id: Str, wanted: Wanted) -> Tablature {
  var tablature = database.read(request, state => assemble(state, id, wanted, :quick))

  // The search for a better tablature may run out of time, and the reader still gets this one.
  if tablature.may_improve and tasks.deadline_left() > time_to_reply {
    tasks.limit_waits(tasks.deadline_left() - time_to_reply, () => {
      tablature = database.read(request, state => assemble(state, id, wanted, :thorough))
    }) catch error.Error { status: 503, .. } {}
  }

  everyone = database.members()
  tablature.credits =
    tablature.credits.with_names(member => everyone.get(member)?.name else "a former member")
  tablature
}

// It follows the saved outline, sounds just what the saved sections agreed, and has the same
// fingering at every repeat.
spec fn plays_saved_song(joined: JoinedSong, state: State, id: Str, order: [Entry]) -> Bool {
  joined.played.size == order.size and every i, played in joined.played {
    played.stops_after == order[i].stops_after
      and state.sections.row((id, order[i].name)) is some(saved)
      and saved.agreements() is some(measures)
      and played.plays(
        AgreedSection { name: order[i].name, shape: saved.shape, measures },
        joined.tuning,
      )
      and every j in 0..i {
        if order[j].name == order[i].name { joined.played[j].arrangement == played.arrangement }
      }
  }
}

fn assemble(state: State, id: Str, wanted: Wanted, effort: Effort) -> Tablature {
  claim if succeeds {
    state.songs.row(id) == result.song
      and plays_saved_song(result.joined, state, id, result.song.entries())
  }

  claim if succeeds and wanted.tuning is some(tuning) { result.joined.tuning == tuning }

  song = error.found(state.songs.get(id))
  if state.status_of(id) != :complete {
    fail error.conflict("not every measure of this song is agreed yet", code: "incomplete")
  }

  agreed = agreed_song(state, id, song.entries())
  joined = (if wanted.tuning is some(tuning) {
    agreed.join_in(tuning, effort)
  } else {
    agreed.join(effort)
  }) catch obstacle {
    number = number_in_song(agreed, obstacle)
    fail error.conflict("measure {number} of the song needs another tuning", code: "unplayable")
  }

  credits = Credits {
    requested_by: song.requested_by,
    outlined_by: song.outlined_by else panic("a complete song has no outline"),
    transcribers: contributions(agreed, joined),
  }

  may_improve =
    effort == :quick and agreed.may_improve_on(joined, may_retune: wanted.tuning is none)
  Tablature { song, joined, credits, may_improve }
}

fn agreed_song(state: State, id: Str, order: [Entry]) -> AgreedSong {
  claim result.order.size == order.size
  claim every i, playing in result.order {
    playing.piece < result.sections.size
      and result.sections[playing.piece].name == order[i].name
      and playing.stops_after == order[i].stops_after
  }

  claim every j, section in result.sections {
    state.sections.row((id, section.name)) is some(saved)
      and section.shape == saved.shape
      and saved.agreements() == section.measures
      and every i in 0..j { result.sections[i].name != section.name }
  }

  var song = AgreedSong { sections: [], order: [] }
  for entry in order {
    name = entry.name
    index = song.sections.find_where(section => section.name == name) else song.sections.size
    song.order.push(Playing { piece: index, stops_after: entry.stops_after })
    if index < song.sections.size { continue }

    section = state.sections.get((id, name)) else panic("an outlined section is missing")
    measures = section.agreements() else panic("a complete song has an open measure")
    song.sections.push(AgreedSection { name, shape: section.shape, measures })
  }

  song
}

// Counts from the start of the song to where this measure is first played.
fn number_in_song(song: AgreedSong, obstacle: UnplayableMeasure) -> Int {
  var number = obstacle.measure
  for playing in song.order {
    section = song.sections[playing.piece]
    played = playing.stops_after else section.shape.measures
    if section.name == obstacle.section and obstacle.measure <= played { break }
    number += played
  }

  number
}

data ShownMeasure { number: Int, notes: List<ShownNote> }

data ShownSection {
  name: Text,
  beats: Int,
  beat_unit: Int,
  stops_after: Int?,
  measures: List<ShownMeasure>,
  warnings: format.Flat<Warnings>,
}

data ShownTablature is Json {
  title: Text,
  artist: Text,
  tuning: Tuning,
  sections: List<ShownSection>,
  credits: Credits,
}

fn show_section(section: PlayedSection) -> ShownSection {
  claim result.name == section.name
    and result.beats == section.shape.beats
    and result.beat_unit == section.shape.beat_unit
    and result.stops_after == section.stops_after
    and result.warnings.value.are_played_part_of(section.warnings, section.stops_after)

  // Each measure that's played shows the notes that start in it, until the last measure ends.
  claim result.measures.size == (section.stops_after else section.shape.measures)
  claim every i, measure in result.measures {
    measure.number == i + 1
      and shows_all(
        measure.notes,
        section.arrangement.passage.notes
          .filter(note => section.shape.measure_number(note) == i + 1)
          .map(note => note.cut_off_at(result.measures.size * section.shape.measure_ticks())),
        section.shape,
      )
  }

  // Nothing rings on into whatever is played next.
  claim every i, measure in result.measures {
    every note in measure.notes {
      note.tick + note.length <= (result.measures.size - i) * section.shape.measure_ticks()
    }
  }

  // No note of a whole section is cut off.
  claim if section.stops_after is none
      and section.arrangement.passage.length == section.shape.ticks() {
    every i, measure in result.measures {
      shows_all(
        measure.notes,
        section.arrangement.passage.notes.filter(
          note => section.shape.measure_number(note) == i + 1
        ),
        section.shape,
      )
    }
  }

  shape = section.played_shape()
  measures = List.filled_by(shape.measures, index => {
    notes = shape.notes_in(index, section.arrangement.passage.notes)
    heard = notes.map(note => note.cut_off_at(shape.ticks()))
    ShownMeasure { number: index + 1, notes: show_notes(heard, shape) }
  })

  ShownSection {
    name: section.name,
    beats: shape.beats,
    beat_unit: shape.beat_unit,
    stops_after: section.stops_after,
    measures,
    warnings: format.Flat { value: section.played_warnings() },
  }
}

fn show_json(_: SignedIn<Text>, request: Request, id: Str, wanted: Wanted) -> Response {
  Tablature { song, joined, credits, .. } = load(request, id, wanted)
  body = request.compute(() => {
    sections = joined.played.map(section => show_section(section))
    json.encode(ShownTablature {
      title: song.title,
      artist: song.artist,
      tuning: joined.tuning,
      sections,
      credits,
    })
  })

  http.json(200, body)
}

fn heading(section: PlayedSection) -> Text {
  "[{section.name}] {section.shape.beats}/{section.shape.beat_unit}"
    + (section.stops_after.map(number => " (stops after measure {number})") else "")
    + section.played_warnings().to_text()
}

fn show_text(_: SignedIn<Text>, request: Request, id: Str, wanted: Wanted) -> Response {
  Tablature { song, joined, credits, .. } = load(request, id, wanted)
  body = request.compute(() => {
    var page = "{song.title} - {song.artist}\nTuning: {joined.tuning}\n\n"
    for section in joined.played {
      page.add("{heading(section)}\n")
      page.add(staff.draw(section.arrangement.passage, section.played_shape()))
    }

    page + credits.to_text()
  })

  http.text(200, body)
}
