import server/scenarios { anonymous }
import ./bodies { outline, outline_of, verse_and_chorus }
import ./scenes { greensleeves, log_in, outlined_song, sign_up, with_server }

test "a member requests a song, once for each idempotency key" with scenarios {
  with_server(() => {
    ann = sign_up("ann").with_header("idempotency-key", "k")
    first = ann.post("/songs", greensleeves)
    expect first.status() == 201 and first.text_at("title") == "Greensleeves"
    expect ann.post("/songs", greensleeves).text_at("id") == first.text_at("id")
    expect anonymous().post("/songs", greensleeves).status() == 401
  })
}

test "a title is one line that isn't blank" with scenarios {
  with_server(() => {
    ann = sign_up("ann")
    expect ann.post("/songs", `{"title":" ","artist":"a"}`).status() == 400
    expect ann.post("/songs", `{"title":"a\nb","artist":"a"}`).status() == 400
  })
}

test "songs are listed oldest first, in pages" with scenarios {
  with_server(() => {
    ann = sign_up("ann")
    _ = ann.post("/songs", greensleeves)
    _ = outlined_song()
    first = ann.get("/songs?limit=1")
    expect first.int_at("songs.size") == 1 and first.text_at("songs.0.status") == "requested"
    expect ann.get("/songs?from={first.text_at("next")}").text_at("songs.0.status")
      == "transcribing"
  })
}

test "a member can outline songs only while they're an editor" with scenarios {
  with_server(() => {
    (admin, ann, song) = (log_in("admin"), sign_up("ann"), outlined_song())
    expect ann.put("{song}/outline", verse_and_chorus()).status() == 403
    _ = admin.put("/editors/ann", "")
    outlined = ann.put("{song}/outline", verse_and_chorus().replace("chorus", "bridge"))
    expect outlined.json_at("order") == `["verse","bridge","verse"]`
    expect outlined.int_at("sections.size") == 2 and outlined.int_at("sections.0.beats") == 3
    _ = admin.delete("/editors/ann")
    expect ann.put("{song}/outline", verse_and_chorus()).status() == 403
    expect ann.get(song).body == outlined.body
  })
}

test "an outline that doesn't add up is refused" with scenarios {
  with_server(() => {
    (admin, song) = (log_in("admin"), outlined_song())
    in_thirds = bodies.Section { name: "verse", measures: 1, beat_unit: 3 }
    outlines: List<Text> = [
      outline([], ""),
      outline([("verse", 2), ("verse", 1)], "verse chorus verse"),
      verse_and_chorus("verse verse"),
      verse_and_chorus("verse chorus solo"),
      outline([("a/b", 2), ("chorus", 1)], "a/b chorus a/b"),
      outline_of([in_thirds], "verse"),
      verse_and_chorus("verse chorus" + " verse".repeat(499)),
    ]

    for body in outlines { expect admin.put("{song}/outline", body).status() == 400 }
  })
}

test "a member can withdraw their own request until it's outlined" with scenarios {
  with_server(() => {
    ann = sign_up("ann")
    songs = List.filled_by(2, _ => "/songs/{ann.post("/songs", greensleeves).text_at("id")}")
    _ = log_in("admin").put("{songs[1]}/outline", verse_and_chorus())
    expect sign_up("bo").delete(songs[0]).status() == 403
    expect songs.map(song => ann.delete(song).status()) == [204, 403]
  })
}

test "a song can have a section for each of its 1,000 measures" with scenarios {
  with_server(() => {
    names = List.filled_by(1_000, i => "measure-{i}")
    sections = names.map(name => bodies.Section { name, measures: 1, beats: 4, beat_unit: 4 })
    body = outline_of(sections, names.join(" "))
    expect log_in("admin").put("{outlined_song()}/outline", body).status() == 200
  })
}
