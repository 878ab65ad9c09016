// What the scripts share. PROGRAM is the built server's path, and URL its address.
import exec
import json { Json }
import settings
import unix
import web

const password = "a long password"
pub const standard = "E2 A2 D3 G3 B3 E4"

data Login is Json { name: Text, password: Text }
data Joined is Json { token: Text }
data Song is Json { id: Text }
pub data Section { name: Text, measures: Int, beats: Int = 4 }
data Outline is Json { sections: List<Section>, order: List<Text> }

pub data Note {
  tick: Int,
  length: Int,
  string: Int,
  fret: Int,
  bend: Int? = none,
  link: Text? = none,
}

pub data Measure { number: Int, notes: List<Note> }
data Version is Json { tuning: Text, measures: List<Measure> }

pub fn sign_in(path: Url, name: Str) -> web.Client {
  url = settings.url("URL") else panic("URL isn't set")
  var api = web.Client { site: web.site(url), timeout: 60s }
  token = api.post_json<Joined>(path, json.encode(Login { name, password })).token
  api.auth = web.bearer_from_secret(copy token, url)
  api
}

pub fn request_song(member: web.Client) -> Text {
  member.post_json<Song>("/songs", `{"title":"Marathon","artist":"Traditional"}`).id
}

// Each section is played once, and then come the repeats.
pub fn put_outline(editor: web.Client, id: Str, sections: List<Section>, repeats: List<Text> = []) {
  order = sections.map(section => section.name) + repeats
  outline = json.encode(Outline { sections, order })
  _ = editor.request("/songs/{id}/outline", web.Request { method: "PUT", body: :json(outline) })
}

// Claims a section and submits a version of it, which has to get this status.
pub fn transcribe(
  player: web.Client,
  id: Str,
  section: Str,
  tuning: Str,
  measures: List<Measure>,
  status: u16 = 201,
) {
  _ = player.request("/songs/{id}/sections/{section}/claim", web.Request { method: "POST" })
  call = web.Request { method: "POST", body: :json(json.encode(Version { tuning, measures })) }
  sent = player.send("/songs/{id}/sections/{section}/versions", call)
  if sent.status() != status { panic("a version didn't get {status}") }
}

// Starts the server, and waits until it says that it's ready.
pub fn start() -> exec.Child {
  program = settings.program("PROGRAM") else panic("PROGRAM isn't set")
  options = exec.Start {
    env: [
      exec.Variable { name: "ADMIN_NAME", value: "admin" },
      exec.Variable { name: "ADMIN_PASSWORD", value: password },
    ],
    output: :pipe,
    error: :inherit,
    overrides: exec.any_environment(),
  }

  :started(server) = exec.start(program, options) else panic("the server didn't start")
  if Exec.stream(server, :output)?.next() is none { panic("the server didn't start") }
  server
}

pub fn stop(take server: exec.Child) {
  // On Windows, :term is a kill.
  stopped = exec.stop(server, :term, 10s)
  if stopped is not :exited(0) and Process.system() is not :windows {
    panic("the server didn't stop cleanly")
  }
}
