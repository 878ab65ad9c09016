// Each scene is played in two worlds, and every route has to answer the outsiders alike in both.
import server/scenarios { Reply, TestClient, anonymous }
import server/two_worlds
import ./bodies { riff }
import ./named_tunings { drop_d }
import ./scenes { log_in, outlined_song, sign_up, transcribe, with_server }

fn send_verse(player: TestClient, song: Str, version: Str) -> Reply {
  expect player.post("{song}/sections/verse/claim", "").status() == 201
  sent = player.post("{song}/sections/verse/versions", version)
  expect sent.status() == 201
  sent
}

// The verse is all that's left to do.
fn song_with_chorus(players: [TestClient]) -> Text {
  song = outlined_song()
  for player in players { _ = transcribe(player, song, "chorus", riff("1:0")) }
  song
}

test "nobody can tell what a section's first version has, or who sent it" with scenarios {
  set_time_limit(120s)
  two_worlds.run(
    with_server,
    worlds => {
      (ann, bo, cy, di) = (sign_up("ann"), sign_up("bo"), sign_up("cy"), sign_up("di"))
      (admin, song) = (log_in("admin"), song_with_chorus([ann, bo]))
      _ = worlds.secretly_either(
        owner: ann,
        outsiders: [cy, di, admin, anonymous()],
        () => send_verse(ann, song, riff("1:7 | 2:8")),
        () => send_verse(bo, song, riff("|", "D2 A2 D3 G3")),
      )

      _ = ann.get("/queue")  // It has the verse only if she didn't send it.

      // A guess that's refused doesn't say whether it was right.
      expect cy.post("{song}/sections/verse/claim", "").status() == 201
      expect cy.post("{song}/sections/verse/versions", riff("1:7")).status() == 400
      expect di.post("{song}/sections/verse/versions", riff("1:7 | 2:8")).status() == 409
      expect di.post("{song}/sections/verse/claim", "").status() == 409
    },
    except: ["POST /songs/:id/sections/:name/versions"],
  )
}

test "nobody can tell who sent the readings that are in dispute" with scenarios {
  set_time_limit(120s)
  two_worlds.run(with_server, worlds => {
    (ann, bo, cy, di, ed) =
      (sign_up("ann"), sign_up("bo"), sign_up("cy"), sign_up("di"), sign_up("ed"))
    song = song_with_chorus([ann, bo])
    (first, second) = (riff("1:7 | 2:8"), riff("1:7 | 2:9", drop_d))
    _ = worlds.secretly_either(
      owner: ann,
      outsiders: [cy, di, anonymous()],
      () => {
        _ = send_verse(ann, song, first)
        send_verse(bo, song, second)
      },
      () => {
        _ = send_verse(bo, song, first)
        send_verse(ed, song, second)
      },
    )

    _ = ann.get("/queue")  // It has the verse only if she didn't send it.
    claimed = cy.post("{song}/sections/verse/claim", "")
    expect claimed.int_at("disputed.size") == 2 and claimed.int_at("agreed.size") == 1
    expect di.post("{song}/sections/verse/claim", "").status() == 409
  })
}
