import tasks
import server/scenarios { TestClient, wait }
import ./bodies { riff, verse_and_chorus }
import ./named_tunings { dadgad }
import ./scenes { log_in, outlined_song, sign_up, transcribe, with_server }

test "versions in different tunings and fingerings agree" with scenarios {
  with_server(() => {
    (ann, bo, song) = (sign_up("ann"), sign_up("bo"), outlined_song())
    expect transcribe(ann, song, "verse", riff("6:0 | 1:0")) == "transcribing"
    expect transcribe(bo, song, "verse", riff("6:2 | 2:7", dadgad)) == "agreed"
    expect ann.get(song).text_at("status") == "transcribing"

    for player in [ann, bo] { _ = transcribe(player, song, "chorus", riff("1:3")) }
    expect ann.get(song).text_at("status") == "complete"
    expect sign_up("cy").get("/queue").int_at("tasks.size") == 0
  })
}

test "a disputed measure goes to another player, ahead of older work" with scenarios {
  with_server(() => {
    (ann, bo, cy, di) = (sign_up("ann"), sign_up("bo"), sign_up("cy"), sign_up("di"))
    _ = outlined_song()
    song = outlined_song()
    verse = "{song}/sections/verse"
    _ = transcribe(ann, song, "verse", riff("1:0 | 1:1"))
    expect transcribe(bo, song, "verse", riff("2:5 | 1:2")) == "disputed"
    expect bo.post("{verse}/claim", "").text_at("error") == "already_transcribed"
    expect not ann.get("/queue").contains("disputed")
    expect cy.get("/queue").json_at("tasks.0.section.open_measures") == "[2]"

    claimed = cy.post("{verse}/claim", "")
    expect claimed.int_at("disputed.size") == 2 and claimed.int_at("disputed.0.measure") == 2
    expect claimed.json_at("disputed.1.notes")
      == `[{"tick":0,"length":480,"pitch":"F#4","string":1,"fret":2}]`
    expect di.post("{verse}/claim", "").text_at("error") == "no_place"

    expect cy.post("{verse}/versions", riff("1:5 | 2:7")).text_at("error") == "wrong_measures"
    expect cy.post("{verse}/versions", riff("1:3", first: 2)).text_at("status") == "disputed"
    expect transcribe(di, song, "verse", riff("2:7", first: 2)) == "agreed"
  })
}

test "the second player isn't shown the first one's notes" with scenarios {
  with_server(() => {
    (bo, song) = (sign_up("bo"), outlined_song())
    _ = transcribe(sign_up("ann"), song, "chorus", riff("1:0"))
    claimed = bo.post("{song}/sections/chorus/claim", "")
    for reply in [claimed, bo.get(song), bo.get("/claims")] { expect not reply.contains("fret") }
  })
}

test "a version needs a claim that hasn't expired, and uses it up" with scenarios {
  with_server(() => {
    (ann, song, version) = (sign_up("ann"), outlined_song(), riff("1:0"))
    path = "{song}/sections/chorus/versions"
    _ = ann.post("{song}/sections/chorus/claim", "")
    expect sign_up("bo").post(path, version).text_at("error") == "not_claimed"
    wait(48h)
    expect ann.post(path, version).text_at("error") == "not_claimed"
    expect transcribe(ann, song, "chorus", version) == "transcribing"
    expect ann.post(path, version).text_at("error") == "not_claimed"
  })
}

test "a version that can't be played is refused, and its claim is kept" with scenarios {
  with_server(() => {
    (ann, verse) = (sign_up("ann"), "{outlined_song()}/sections/verse")
    _ = ann.post("{verse}/claim", "")
    versions = [
      riff("1:1"),
      riff("1:1 | 7:0"),
      riff("1:1 | 1:25"),
      riff("1:1 | 1:2", "EADGBE"),
      riff("1:1 | 1:2").replace(`"number":2`, `"number":1`),
      riff("- - - - 1:1 | - - - - 1:2"),
      riff("1:1~1921 | 1:2"),
      riff("1:1 | 1:2~1921"),
      riff("1:1~0 | 1:2~0"),
    ]

    for version in versions { expect ann.post("{verse}/versions", version).status() == 400 }
    expect ann.post("{verse}/versions", riff("1:1~1920 | 1:2~1920")).status() == 201
  })
}

test "a new outline can move a transcribed section, but not drop or reshape it" with scenarios {
  with_server(() => {
    (admin, song) = (log_in("admin"), outlined_song())
    _ = transcribe(sign_up("ann"), song, "chorus", riff("1:0"))
    for body in [verse_and_chorus(chorus_beats: 5), verse_and_chorus().replace("chorus", "solo")] {
      expect admin.put("{song}/outline", body).text_at("error") == "has_versions"
    }

    moved = admin.put("{song}/outline", verse_and_chorus("verse chorus chorus"))
    expect moved.int_at("sections.0.versions") == 1
  })
}

fn send_chorus(player: TestClient, song: Str) -> scenarios.Reply {
  player.with_header("idempotency-key", "k").post("{song}/sections/chorus/versions", riff("1:0"))
}

test "whatever fails, an acknowledged version is kept and a retry counts once" with scenarios {
  set_time_limit(120s)
  with_server(() => {
    (players, song) = ([sign_up("ann"), sign_up("bo")], outlined_song())
    for player in players { _ = player.post("{song}/sections/chorus/claim", "") }
    replies = simulate(() => tasks.map_index(2, i => send_chorus(players[i], song)))
    acknowledged = replies.count(reply => reply.end is :status(201))
    expect players[0].get(song).int_at("sections.0.versions") >= acknowledged

    for player in players { expect send_chorus(player, song).status() == 201 }
    saved = players[0].get(song)
    expect saved.int_at("sections.0.versions") == 2
      and saved.text_at("sections.0.status") == "agreed"
  })
}

test "an editor can restart a section, and only then delete its song" with scenarios {
  with_server(() => {
    (admin, ann, bo, song) = (log_in("admin"), sign_up("ann"), sign_up("bo"), outlined_song())
    chorus = "{song}/sections/chorus"
    _ = transcribe(ann, song, "chorus", riff("1:0"))
    _ = bo.post("{chorus}/claim", "")
    expect ann.delete("{chorus}/versions").status() == 403
    expect admin.delete(song).text_at("error") == "has_versions"

    expect admin.delete("{chorus}/versions").status() == 204
    expect bo.get("/claims").int_at("claims.size") == 0
    expect ann.post("{chorus}/claim", "").int_at("section.versions") == 0

    expect admin.delete(song).status() == 204
    expect ann.get(song).status() == 404 and ann.get("/claims").int_at("claims.size") == 0
    expect ann.get("/queue").int_at("tasks.size") == 0
  })
}
