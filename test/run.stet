// Runs the largest song through the built server, on real sockets and files.
// PROGRAM is its path, and URL its address.
import exec
import json { Json }
import settings
import unix
import web

const password = "a long password"

data Login is Json { name: Text, password: Text }
data Joined is Json { token: Text }
data Song is Json { id: Text }
data Section { name: Text, measures: Int }
data Outline is Json { sections: List<Section>, order: List<Text> }
data Note { tick: Int, length: Int, string: Int, fret: Int }
data Measure { number: Int, notes: List<Note> }
data Version is Json { tuning: Text, measures: List<Measure> }
data PlayedSection { measures: List<Measure> }
data Tablature is Json { sections: List<PlayedSection> }

// 32 six-string chords in each measure, for a sixth string that's tuned down by `drop` semitones.
fn strumming(measures: Int, drop: Int) -> List<Measure> {
  List.filled_by(measures, index => {
    notes = List.filled_by(192, i => {
      string = 6 - i % 6
      fret = index % 12 + (if string == 6 { drop } else { 0 })
      Note { tick: i / 6 * 60, length: 60, string, fret }
    })

    Measure { number: index + 1, notes }
  })
}

fn sign_in(path: Url, name: Str) -> web.Client {
  url = settings.url("URL") else panic("URL isn't set")
  var api = web.Client { site: web.site(url) }
  token = api.post_json<Joined>(path, json.encode(Login { name, password })).token
  api.auth = web.bearer_from_secret(copy token, url)
  api
}

fn put_outline(editor: web.Client, id: Str, sections: List<Section>) {
  outline = json.encode(Outline { sections, order: sections.map(section => section.name) })
  _ = editor.request("/songs/{id}/outline", web.Request { method: "PUT", body: :json(outline) })
}

// Starts the server, and waits until it says that it's ready.
fn start() -> exec.Child {
  program = settings.program("PROGRAM") else panic("PROGRAM isn't set")
  options = exec.Start {
    env: [
      exec.Variable { name: "ADMIN_NAME", value: "admin" },
      exec.Variable { name: "ADMIN_PASSWORD", value: password },
    ],
    output: :pipe,
    error: :inherit,
    overrides: exec.any_environment(),
  }

  :started(server) = exec.start(program, options) else panic("the server didn't start")
  if Exec.stream(server, :output)?.next() is none { panic("the server didn't start") }
  server
}

fn main() {
  var server = start()
  admin = sign_in("/login", "admin")
  id = admin.post_json<Song>("/songs", `{"title":"Marathon","artist":"Traditional"}`).id

  // The outline with the most sections gets through the store's rules in time.
  bars = List.filled_by(1_000, i => Section { name: "bar-{i}", measures: 1 })
  put_outline(admin, id, bars)

  // These come to 1,000 measures.
  sections =
    List.filled_by(16, i => Section { name: "part-{i}", measures: min(64, 1_000 - 64 * i) })
  put_outline(admin, id, sections)

  for (name, sixth_string, drop) in [("ann", "E2", 0), ("bo", "D2", 2)] {
    player = sign_in("/join", name)
    for section in sections {
      version = Version {
        tuning: "{sixth_string} A2 D3 G3 B3 E4",
        measures: strumming(section.measures, drop),
      }

      _ = player.request("/songs/{id}/sections/{section.name}/claim", web.Request {
        method: "POST",
      })

      _ = player.post("/songs/{id}/sections/{section.name}/versions", :json(json.encode(version)))
    }
  }

  // The song is really on the disk.
  _ = exec.stop(server, :kill, 0s)
  server = start()
  played = admin.get_json<Tablature>("/songs/{id}/tablature").sections
  if played.map(section => section.measures)
      != sections.map(section => strumming(section.measures, 0)) {
    panic("the tablature isn't what was agreed")
  }

  _ = admin.get("/songs/{id}/tablature.txt")

  // On Windows, :term is a kill.
  stopped = exec.stop(server, :term, 10s)
  if stopped is not :exited(0) and Process.system() is not :windows {
    panic("the server didn't stop cleanly")
  }
}
