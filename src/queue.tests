import tasks
import server/scenarios { wait }
import ./bodies { outline, riff, verse_and_chorus }
import ./scenes { log_in, outlined_song, riff_song, sign_up, transcribe, with_server }

test "a repeated section is queued once, until two players have claimed it" with scenarios {
  with_server(() => {
    (ann, bo, cy) = (sign_up("ann"), sign_up("bo"), sign_up("cy"))
    verse = "{outlined_song()}/sections/verse"
    expect ann.get("/queue").int_at("tasks.size") == 2

    claimed = ann.post("{verse}/claim", "")
    expect claimed.json_at("section.open_measures") == "[1,2]"
    expect ann.get("/claims").json_at("claims") == "[{claimed.body}]"
    expect ann.get("/queue").int_at("tasks.size") == 1
    expect ann.post("{verse}/claim", "").text_at("error") == "already_claimed"

    expect bo.post("{verse}/claim", "").status() == 201
    expect cy.get("/queue").int_at("tasks.size") == 1
    expect cy.post("{verse}/claim", "").text_at("error") == "no_place"
    expect cy.delete("{verse}/claim").status() == 404
  })
}

test "a place is freed when its claim is released or expires, or its player leaves" with scenarios {
  with_server(() => {
    (ann, bo, cy, di) = (sign_up("ann"), sign_up("bo"), sign_up("cy"), sign_up("di"))
    path = "{outlined_song()}/sections/verse/claim"
    expect ann.post(path, "").status() == 201 and bo.post(path, "").status() == 201
    expect ann.delete(path).status() == 204 and cy.post(path, "").status() == 201
    expect bo.delete("/me").status() == 204
    wait(1m)
    expect di.post(path, "").status() == 201

    wait(47h)
    expect ann.post(path, "").status() == 409
    wait(1h)
    expect cy.get("/claims").int_at("claims.size") == 0
    expect ann.post(path, "").status() == 201
  })
}

test "when four players claim a section at once, two get it" with scenarios {
  with_server(() => {
    players = ["ann", "bo", "cy", "di"].map(name => sign_up(name))
    path = "{outlined_song()}/sections/verse/claim"
    statuses = simulate(only: [], () => tasks.map_index(4, i => players[i].post(path, "").status()))
    expect statuses.sorted() == [201, 201, 409, 409]
  })
}

test "a player holds at most ten claims" with scenarios {
  with_server(() => {
    ann = sign_up("ann")
    for _ in 0..10 {
      expect ann.post("{outlined_song()}/sections/verse/claim", "").status() == 201
    }

    expect ann.post("{outlined_song()}/sections/verse/claim", "").text_at("error")
      == "too_many_claims"
  })
}

test "a new outline ends only the claims on sections that it changes" with scenarios {
  with_server(() => {
    (ann, song) = (sign_up("ann"), outlined_song())
    for name in ["verse", "chorus"] { _ = ann.post("{song}/sections/{name}/claim", "") }
    expect log_in("admin").put("{song}/outline", verse_and_chorus(chorus_beats: 5)).status() == 200
    held = ann.get("/claims")
    expect held.int_at("claims.size") == 1 and held.text_at("claims.0.section.name") == "verse"
  })
}

fn queued(page: scenarios.Reply) -> List<Text> {
  List.filled_by(page.int_at("tasks.size"), i => page.text_at("tasks.{i}.section.name"))
}

test "the queue comes in pages, with a dispute ahead of an older song" with scenarios {
  with_server(() => {
    _ = outlined_song(outline([("a", 1), ("b", 1)], "a b"))
    newer = outlined_song(outline([("c", 1)], "c"))
    _ = transcribe(sign_up("bo"), newer, "c", riff("1:0"))
    _ = transcribe(sign_up("cy"), newer, "c", riff("1:1"))

    ann = sign_up("ann")
    first = ann.get("/queue?limit=2")
    last = ann.get("/queue?limit=2&from={first.text_at("next").percent_encode()}")
    expect queued(first) == ["c", "a"]
    expect queued(last) == ["b"] and not last.body.contains(`"next"`)
    expect [200, 0, 201].map(limit => ann.get("/queue?limit={limit}").status()) == [200, 400, 400]
  })
}

test "a deadlocked section leaves the queue until an editor restarts it" with scenarios {
  with_server(() => {
    (song, players) = (riff_song(1), List.filled_by(11, i => sign_up("player-{i}")))
    statuses = List.filled_by(10, i => transcribe(players[i], song, "riff", riff("1:{i}")))
    expect statuses[8] == "disputed" and statuses[9] == "deadlocked"

    refused = players[10].post("{song}/sections/riff/claim", "")
    expect queued(players[10].get("/queue")).is_empty()
    expect refused.status() == 409 and refused.text_at("error") == "no_place"

    expect log_in("admin").delete("{song}/sections/riff/versions").status() == 204
    expect queued(players[10].get("/queue")) == ["riff"]
    expect players[0].post("{song}/sections/riff/claim", "").status() == 201
  })
}
