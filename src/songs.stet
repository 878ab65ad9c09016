// The routes for requesting songs and outlining them.
import error
import format
import json { Json }
import server/http { Created, Reply, Request, Response, SignedIn, Staff }
import server/verbs { Verbs }
import ./outline { Outline }
import ./paging { PageWanted }
import ./section { Section, Shape, Stage }
import ./state { database, editor_role, Song, SongStatus, State, Title }

pub fn add_routes(edit router: http.Router<Text>) {
  router.write("POST /songs", request_song)
  router.read("GET /songs", list_songs)
  router.read("GET /songs/:id", show_song)
  router.write("DELETE /songs/:id", delete_song)
  router.with(http.Options { max_body: 256 << 10 }, group => {
    group.write("PUT /songs/:id/outline", outline_song)
  })
}

data SongSummary is Json { id: Text, title: Text, artist: Text, status: SongStatus }

fn summarize(state: State, id: Str, song: Song) -> SongSummary {
  SongSummary { id, title: song.title, artist: song.artist, status: state.status_of(id) }
}

data NewSong is Json { title: Title, artist: Title }

fn request_song(caller: SignedIn<Text>, request: Request, new: NewSong) -> Response {
  database.write(request, caller, (state, tx) => {
    id = tx.new_id()
    song = Song { title: new.title, artist: new.artist, requested_by: tx.user_id }
    state.songs.insert(id, song)
    Created(summarize(state, id, song)).respond()
  })
}

data SongPage is Json { songs: List<SongSummary>, next: Text? }

fn list_songs(_: SignedIn<Text>, request: Request, wanted: PageWanted) -> SongPage {
  database.read(request, state => {
    page =
      state.songs.all().page(wanted.from, wanted.limit, (id, song) => summarize(state, id, song))
    SongPage { songs: page.items, next: page.next }
  })
}

// This has no notes, so that a section's second player can't copy its first.
pub data SectionProgress {
  name: Text,
  shape: format.Flat<Shape>,
  status: Stage,
  versions: Int,
  open_measures: List<Int>,
}

pub SectionProgress is Json

pub fn progress_of(name: Str, section: Section) -> SectionProgress {
  SectionProgress {
    name,
    shape: format.Flat { value: section.shape },
    status: section.stage(),
    versions: section.players.size,
    open_measures: section.open_measures(),
  }
}

data SongDetail is Json {
  summary: format.Flat<SongSummary>,
  order: List<Text>,
  sections: List<SectionProgress>,
}

fn describe(state: State, id: Str) -> SongDetail {
  song = error.found(state.songs.get(id))
  SongDetail {
    summary: format.Flat { value: summarize(state, id, song) },
    order: song.order,
    sections: state.sections.all().under(id).map(row => progress_of(row.key().1, row.value())),
  }
}

fn show_song(_: SignedIn<Text>, request: Request, id: Str) -> SongDetail {
  database.read(request, state => describe(state, id))
}

// A new outline keeps the work on each section whose name and shape are unchanged.
fn outline_song(editor: Staff<Text>, request: Request, id: Str, outline: Outline) -> Response {
  shapes = outline.checked_shapes()
  database.write(request, editor, (state, tx) => {
    song = error.found(state.songs.get(id))
    state.songs.put(id, Song {
      ..song,
      order: outline.order.map(entry => entry.text()),
      outlined_by: tx.user_id,
    })

    for (key, section) in state.sections.all().under(id).to_list() {
      if shapes.get(key.1) != section.shape { state.remove_section(key) }
    }

    for name, shape in shapes {
      if not state.sections.has((id, name)) { state.sections.insert((id, name), Section(shape)) }
    }

    http.json_of(200, describe(state, id))
  })
}

fn delete_song(caller: SignedIn<Text>, request: Request, id: Str) -> Response {
  database.write(request, caller, (state, tx) => {
    song = error.found(state.songs.get(id))
    if tx.role >= editor_role {
      for key in state.sections.keys_in(:under(id)) { state.remove_section(key) }
    } else if not song.is_waiting_request_of(tx.user_id) {
      fail error.forbidden()
    }

    state.songs.remove(id)
    http.empty(204)
  })
}
