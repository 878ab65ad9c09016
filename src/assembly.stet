// Assembles a saved song's tablature, and looks for a better one while the request has time.
import error
import tasks
import server/http { Request }
import ./agreed_section { AgreedSection }
import ./candidates { UnplayableMeasure }
import ./credits { Credits, contributions }
import ./effort { Effort }
import ./joining { AgreedSong, JoinedSong }
import ./movement { Playing }
import ./outline { Entry }
import ./state { database, Song, State }
import ./tuning { Tuning }

// `may_improve` says that a thorough join might find a better one.
pub data Tablature { song: Song, joined: JoinedSong, credits: Credits, may_improve: Bool }

// How much of the route's time limit is kept for writing out the tablature.
const time_to_reply = 2s

// `wanted` is the tuning that the reader asked for, if any.
pub fn best_in_time(request: Request, id: Str, wanted: Tuning?) -> Tablature {
  var tablature = database.read(request, state => assemble(state, id, wanted, :quick))

  // The search for a better tablature may run out of time, and the reader still gets this one.
  if tablature.may_improve and tasks.deadline_left() > time_to_reply {
    tasks.limit_waits(tasks.deadline_left() - time_to_reply, () => {
      tablature = database.read(request, state => assemble(state, id, wanted, :thorough))
    }) catch error.Error { status: 503, .. } {}
  }

  everyone = database.members()
  tablature.credits =
    tablature.credits.with_names(member => everyone.get(member)?.name else "a former member")
  tablature
}

// It follows the saved outline, sounds just what the saved sections agreed, and has the same
// fingering at every repeat.
spec fn plays_saved_song(joined: JoinedSong, state: State, id: Str, order: [Entry]) -> Bool {
  joined.played.size == order.size and every i, played in joined.played {
    played.stops_after == order[i].stops_after
      and state.sections.row((id, order[i].name)) is some(saved)
      and saved.agreements() is some(measures)
      and played.plays(
        AgreedSection { name: order[i].name, shape: saved.shape, measures },
        joined.tuning,
      )
      and every j in 0..i {
        if order[j].name == order[i].name { joined.played[j].arrangement == played.arrangement }
      }
  }
}

fn assemble(state: State, id: Str, wanted: Tuning?, effort: Effort) -> Tablature {
  claim if succeeds {
    state.songs.row(id) == result.song
      and plays_saved_song(result.joined, state, id, result.song.entries())
  }

  claim if succeeds and wanted is some(tuning) { result.joined.tuning == tuning }

  song = error.found(state.songs.get(id))
  if state.status_of(id) != :complete {
    fail error.conflict("not every measure of this song is agreed yet", code: "incomplete")
  }

  agreed = agreed_song(state, id, song.entries())
  joined = (if wanted is some(tuning) {
    agreed.join_in(tuning, effort)
  } else {
    agreed.join(effort)
  }) catch obstacle {
    number = number_in_song(agreed, obstacle)
    fail error.conflict("measure {number} of the song needs another tuning", code: "unplayable")
  }

  credits = Credits {
    requested_by: song.requested_by,
    outlined_by: song.outlined_by else panic("a complete song has no outline"),
    transcribers: contributions(agreed, joined),
  }

  may_improve = effort == :quick and agreed.may_improve_on(joined, may_retune: wanted is none)
  Tablature { song, joined, credits, may_improve }
}

fn agreed_song(state: State, id: Str, order: [Entry]) -> AgreedSong {
  claim result.order.size == order.size
  claim every i, playing in result.order {
    playing.piece < result.sections.size
      and result.sections[playing.piece].name == order[i].name
      and playing.stops_after == order[i].stops_after
  }

  claim every j, section in result.sections {
    state.sections.row((id, section.name)) is some(saved)
      and section.shape == saved.shape
      and saved.agreements() == section.measures
      and every i in 0..j { result.sections[i].name != section.name }
  }

  var song = AgreedSong { sections: [], order: [] }
  for entry in order {
    name = entry.name
    index = song.sections.find_where(section => section.name == name) else song.sections.size
    song.order.push(Playing { piece: index, stops_after: entry.stops_after })
    if index < song.sections.size { continue }

    section = state.sections.get((id, name)) else panic("an outlined section is missing")
    measures = section.agreements() else panic("a complete song has an open measure")
    song.sections.push(AgreedSection { name, shape: section.shape, measures })
  }

  song
}

// Counts from the start of the song to where this measure is first played.
fn number_in_song(song: AgreedSong, obstacle: UnplayableMeasure) -> Int {
  var number = obstacle.measure
  for playing in song.order {
    section = song.sections[playing.piece]
    played = playing.stops_after else section.shape.measures
    if section.name == obstacle.section and obstacle.measure <= played { break }
    number += played
  }

  number
}
