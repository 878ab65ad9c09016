// Plays drawn steps on the real server and on a plain model of one section, which has one measure.
import random
import server/scenarios { Reply, TestClient, kill, start, wait }
import ./bodies { riff }
import ./drawn_songs { pick, players }
import ./scenes { log_in, riff_song, sign_up, with_server }

// Each version is one note on the first string. `hours_left` has the claims that are held.
data Model { versions: List<(Text, Int)> = [], hours_left: Map<Text, Int> = Map() }

fn Model.status(self) -> Str {
  if Set.of(@versions.map(((_, fret)) => fret)).size < @versions.size { return "agreed" }
  if @versions.size < 2 { "transcribing" } else { "disputed" }
}

// Each of these returns the error's code, or "" if there's none.
fn Model.refusal(self, player: Str) -> Str {
  places = match @status() {
    "transcribing" => 2 - @versions.size
    "disputed" => 1
    else => 0
  }

  if @versions.any(((author, _)) => author == player) { return "already_transcribed" }
  if @hours_left.has(player) { return "already_claimed" }
  if @hours_left.size < places { "" } else { "no_place" }
}

fn Model.submit(edit self, player: Str, fret: Int) -> Str {
  _ = @hours_left.swap_remove(player) else return "not_claimed"
  @versions.push((player, fret))
  ""
}

fn Model.pass(edit self, hours: Int) {
  for _, edit left in @hours_left { left -= hours }
  @hours_left.retain((_, left) => left > 0)
}

fn error_of(reply: Reply) -> Text {
  if reply.status() == 201 { "" } else { reply.text_at("error") }
}

type Step = take_place | submit | release | wait | restart | crash

// Most steps move the work on, so that many runs get as far as a dispute.
const steps: List<Step> =
  List.filled(8, Step.take_place) + List.filled(6, Step.submit) + [:wait] + Step.all

test "claims and versions go as they do in a plain model" (seed: u32) with scenarios {
  set_time_limit(120s)
  with_server(() => {
    (admin, clients) = (log_in("admin"), players.map(name => sign_up(name)))
    song = riff_song(1, order: "riff riff")
    (claim_path, versions_path) = ("{song}/sections/riff/claim", "{song}/sections/riff/versions")
    var rng = random.new(seed), model = Model {}
    for _ in 0..30 {
      step = pick(edit rng, steps)
      holder = if step != :take_place and rng.chance(0.8) {
        rng.choice(model.hours_left.keys())
      } else {
        none
      }

      player = holder else pick(edit rng, players)
      client = clients[players.find(player) else panic("that isn't a player")]

      match step {
        :take_place => {
          expect error_of(client.post(claim_path, "")) == model.refusal(player)
          if model.refusal(player) == "" { model.hours_left[player] = 48 }
        }
        :submit => {
          fret = rng.below(4)
          expect error_of(client.post(versions_path, riff("1:{fret}")))
            == model.submit(player, fret)
        }
        :release => {
          was_held = model.hours_left.swap_remove(player) is not none
          expect client.delete(claim_path).status() == if was_held { 204 } else { 404 }
        }
        :wait => {
          hours = pick(edit rng, [1, 24, 47])
          wait(1h * hours)
          model.pass(hours)
        }
        :restart => {
          expect admin.delete(versions_path).status() == 204
          model = Model {}
        }
        :crash => {
          kill()
          start([])
        }
      }

      expect admin.get(song).text_at("sections.0.status") == model.status()
      for at, each in players { check_view(clients[at], each, model) }
    }
  })
}

// The queue offers just what the player could claim, and a claim shows notes only in a dispute.
fn check_view(client: TestClient, player: Str, model: Model) {
  expect client.get("/queue").int_at("tasks.size")
    == if model.refusal(player) == "" { 1 } else { 0 }

  held = client.get("/claims")
  expect held.int_at("claims.size") == if model.hours_left.has(player) { 1 } else { 0 }
  if not model.hours_left.has(player) { return }

  shown = List.filled_by(
    held.int_at("claims.0.disputed.size"),
    i => held.int_at("claims.0.disputed.{i}.notes.0.fret"),
  )
  expect shown
    == if model.status() == "disputed" { model.versions.map(((_, fret)) => fret) } else { [] }
}
