// The routes for requesting songs and outlining them.
import json { Json }
import server/http { Created, Reply, Request, Response, SignedIn }
import server/verbs { Verbs }
import ./state { database, Song, Title }

pub fn add_routes(edit router: http.Router<Text>) { router.write("POST /songs", request_song) }

data NewSong is Json { title: Title, artist: Title }
data SongSummary is Json { id: Text, title: Text, artist: Text }

fn request_song(caller: SignedIn<Text>, request: Request, new: NewSong) -> Response {
  database.write(request, caller, (state, tx) => {
    id = tx.new_id()
    state.songs.insert(id, Song { title: new.title, artist: new.artist, requested_by: tx.user_id })
    Created(SongSummary { id, title: new.title, artist: new.artist }).respond()
  })
}
