import server/scenarios { anonymous }
import ./scenes { greensleeves, log_in, outlined_song, sign_up, verse_and_chorus, with_server }

test "a member requests a song, once for each idempotency key" with scenarios {
  with_server(() => {
    ann = sign_up("ann").with_header("idempotency-key", "k")
    first = ann.post("/songs", greensleeves)
    expect first.status() == 201 and first.text_at("title") == "Greensleeves"
    expect ann.post("/songs", greensleeves).text_at("id") == first.text_at("id")
    expect anonymous().post("/songs", greensleeves).status() == 401
  })
}

test "a title is one line that isn't blank" with scenarios {
  with_server(() => {
    ann = sign_up("ann")
    expect ann.post("/songs", `{"title":" ","artist":"a"}`).status() == 400
    expect ann.post("/songs", `{"title":"a\nb","artist":"a"}`).status() == 400
  })
}

test "songs are listed oldest first, in pages" with scenarios {
  with_server(() => {
    ann = sign_up("ann")
    _ = ann.post("/songs", greensleeves)
    _ = outlined_song()
    first = ann.get("/songs?limit=1")
    expect first.int_at("songs.size") == 1 and first.text_at("songs.0.status") == "requested"
    expect ann.get("/songs?from={first.text_at("next")}").text_at("songs.0.status")
      == "transcribing"
  })
}

test "a member can outline songs only while they're an editor" with scenarios {
  with_server(() => {
    (admin, ann, song) = (log_in("admin"), sign_up("ann"), outlined_song())
    expect ann.put("{song}/outline", verse_and_chorus).status() == 403
    _ = admin.put("/editors/ann", "")
    outlined = ann.put("{song}/outline", verse_and_chorus.replace("chorus", "bridge"))
    expect outlined.json_at("order") == `["verse","bridge","verse"]`
    expect outlined.int_at("sections.size") == 2 and outlined.int_at("sections.0.beats") == 3
    _ = admin.delete("/editors/ann")
    expect ann.put("{song}/outline", verse_and_chorus).status() == 403
    expect ann.get(song).body == outlined.body
  })
}

test "an outline that doesn't add up is refused" with scenarios {
  with_server(() => {
    (admin, song) = (log_in("admin"), outlined_song())
    outlines: List<Text> = [
      `{"sections":[],"order":[]}`,
      verse_and_chorus.replace(`"name":"chorus"`, `"name":"verse"`),
      verse_and_chorus.replace(`"chorus","verse"`, `"verse"`),
      verse_and_chorus.replace(`"verse"]`, `"solo"]`),
      verse_and_chorus.replace("verse", "a/b"),
      verse_and_chorus.replace("beats", "beat_unit"),
      verse_and_chorus.replace(`"verse"]`, `"verse",`.repeat(498) + `"verse"]`),
    ]

    for outline in outlines { expect admin.put("{song}/outline", outline).status() == 400 }
  })
}

test "a member can withdraw their own request until it's outlined" with scenarios {
  with_server(() => {
    ann = sign_up("ann")
    songs = List.filled_by(2, _ => "/songs/{ann.post("/songs", greensleeves).text_at("id")}")
    _ = log_in("admin").put("{songs[1]}/outline", verse_and_chorus)
    expect sign_up("bo").delete(songs[0]).status() == 403
    expect songs.map(song => ann.delete(song).status()) == [204, 403]
  })
}

test "a song can have a section for each of its 1,000 measures" with scenarios {
  with_server(() => {
    names = List.filled_by(1_000, i => "\"measure-{i}\"")
    sections = names.map(name => "\{\"name\":{name},\"measures\":1,\"beats\":4,\"beat_unit\":4}")
    outline = "\{\"sections\":[{sections.join(",")}],\"order\":[{names.join(",")}]}"
    expect log_in("admin").put("{outlined_song()}/outline", outline).status() == 200
  })
}
