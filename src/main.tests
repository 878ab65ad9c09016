// These tests run the real server on a simulated network, disk and clock.
import server/access_test { Customer }
import server/request_search
import server/scenarios
import ./bodies { riff }
import ./scenes { log_in, outlined_song, riff_song, sign_up, transcribe, with_server }

// The next two tests find each route by themselves, and copy the requests that are sent here.
fn set_up_customer(name: Str) -> Customer {
  (admin, player, editor) = (log_in("admin"), sign_up(name), sign_up("{name}-editor"))
  _ = admin.put("/editors/{name}", "")
  _ = admin.delete("/editors/{name}")
  _ = admin.put("/editors/{name}-editor", "")

  finished = riff_song(1)
  for client in [player, editor] { _ = transcribe(client, finished, "riff", riff("1:0")) }
  _ = player.get("{finished}/tablature?tuning=D2+A2+D3+G3+A3+D4")
  _ = player.get("{finished}/tablature.txt?tuning=D2+A2+D3+G3+A3+D4")

  song = outlined_song()
  _ = transcribe(player, song, "chorus", riff("1:0"))
  _ = transcribe(editor, song, "chorus", riff("1:1"))
  _ = player.post("{song}/sections/verse/claim", "")
  _ = player.delete("{song}/sections/verse/claim")
  _ = player.post("{song}/sections/verse/claim", "")

  Customer {
    people: [player],
    staff: [admin, editor],
    staff_only: ["/editors/*", "/songs/:id/outline", "DELETE /songs/:id/sections/:name/versions"],
    refused: [(editor, "/editors/*")],
  }
}

// Members share all songs, so this is about roles and people who aren't signed in.
test "each route refuses those who may not use it" with scenarios {
  set_time_limit(5m)
  access_test.run(with_server, set_up_customer, [:shared("/*")])
}

test "no sequence of requests breaks a rule" (seed: request_search.Seed) with scenarios {
  request_search.run(with_server, seed, set_up_customer)
}
