import tasks
import server/scenarios { wait }
import ./scenes { log_in, outlined_song, sign_up, verse_and_chorus, with_server }

test "a repeated section is queued once, until two players have claimed it" with scenarios {
  with_server(() => {
    (ann, bo, cy) = (sign_up("ann"), sign_up("bo"), sign_up("cy"))
    verse = "{outlined_song()}/sections/verse"
    expect ann.get("/queue").int_at("tasks.size") == 2

    claimed = ann.post("{verse}/claim", "")
    expect claimed.json_at("section.open_measures") == "[1,2]"
    expect ann.get("/claims").json_at("claims") == "[{claimed.body}]"
    expect ann.get("/queue").int_at("tasks.size") == 1
    expect ann.post("{verse}/claim", "").text_at("error") == "already_claimed"

    expect bo.post("{verse}/claim", "").status() == 201
    expect cy.get("/queue").int_at("tasks.size") == 1
    expect cy.post("{verse}/claim", "").text_at("error") == "no_place"
    expect cy.delete("{verse}/claim").status() == 404
  })
}

test "a place is freed when its claim is released or expires, or its player leaves" with scenarios {
  with_server(() => {
    (ann, bo, cy, di) = (sign_up("ann"), sign_up("bo"), sign_up("cy"), sign_up("di"))
    path = "{outlined_song()}/sections/verse/claim"
    expect ann.post(path, "").status() == 201 and bo.post(path, "").status() == 201
    expect ann.delete(path).status() == 204 and cy.post(path, "").status() == 201
    expect bo.delete("/me").status() == 204
    wait(1m)
    expect di.post(path, "").status() == 201

    wait(47h)
    expect ann.post(path, "").status() == 409
    wait(1h)
    expect cy.get("/claims").int_at("claims.size") == 0
    expect ann.post(path, "").status() == 201
  })
}

test "when four players claim a section at once, two get it" with scenarios {
  with_server(() => {
    players = ["ann", "bo", "cy", "di"].map(name => sign_up(name))
    path = "{outlined_song()}/sections/verse/claim"
    statuses = simulate(only: [], () => tasks.map_index(4, i => players[i].post(path, "").status()))
    expect statuses.sorted() == [201, 201, 409, 409]
  })
}

test "a player holds at most ten claims" with scenarios {
  with_server(() => {
    ann = sign_up("ann")
    for _ in 0..10 {
      expect ann.post("{outlined_song()}/sections/verse/claim", "").status() == 201
    }

    expect ann.post("{outlined_song()}/sections/verse/claim", "").text_at("error")
      == "too_many_claims"
  })
}

test "a new outline ends only the claims on sections that it changes" with scenarios {
  with_server(() => {
    (ann, song) = (sign_up("ann"), outlined_song())
    for name in ["verse", "chorus"] { _ = ann.post("{song}/sections/{name}/claim", "") }
    expect log_in("admin").put("{song}/outline", verse_and_chorus.replace("3", "5")).status() == 200
    held = ann.get("/claims")
    expect held.int_at("claims.size") == 1 and held.text_at("claims.0.section.name") == "verse"
  })
}
