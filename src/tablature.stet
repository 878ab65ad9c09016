// The routes that give out a finished song.
import server/http { Request, Response, SignedIn }
import server/verbs { Verbs }
import ./assembly { best_in_time }
import ./tablature_json
import ./tablature_text
import ./tuning { Tuning }

pub fn add_routes(edit router: http.Router<Text>) {
  // The largest song takes about a second, or several if it's awkward to refinger. But a contrived
  // tuning, such as eight strings in unison, can make the search for a fingering take minutes.
  // The memory allows for the room that every note has for a bend and a link.
  router.with(http.Options { time_limit: 10s, memory: 384 << 20 }, group => {
    group.read("GET /songs/:id/tablature", show_json)
    group.read("GET /songs/:id/tablature.txt", show_text)
  })
}

data Wanted is http.Query { tuning: Tuning? }

fn show_json(_: SignedIn<Text>, request: Request, id: Str, wanted: Wanted) -> Response {
  tablature = best_in_time(request, id, wanted.tuning)
  http.json(200, request.compute(() => tablature_json.encode(tablature)))
}

fn show_text(_: SignedIn<Text>, request: Request, id: Str, wanted: Wanted) -> Response {
  tablature = best_in_time(request, id, wanted.tuning)
  http.text(200, request.compute(() => tablature_text.draw(tablature)))
}
