// What the server does about a version that can't be played with its section's agreed notes.
import random
import tasks
import server/scenarios { Reply, TestClient }
import ./bodies { riff }
import ./drawn_songs { Style, clashing_measure, draw_song, draw_wild_version }
import ./named_tunings { dadgad, drop_d, standard }
import ./samples { bent, fretted, note_in, passage_of, shape_of, tuned }
import ./scenes { log_in, riff_song, sign_up, transcribe, with_server }
import ./section { Shape }

fn send(player: TestClient, song: Str, body: Str) -> Reply {
  player.post("{song}/sections/riff/versions", body)
}

// Returns Cy, who has claimed the riff.
fn claimed_by_cy(song: Str) -> TestClient {
  cy = sign_up("cy")
  expect cy.post("{song}/sections/riff/claim", "").status() == 201
  cy
}

fn expect_clash(reply: Reply, measure: Int) {
  expect reply.status() == 409 and reply.text_at("error") == "clashes_with_agreed"
  expect reply.text_at("message").starts_with("measure {measure} ")
}

// It's agreed that a low E rings into the second measure, which is in dispute.
fn ringing_low_e() -> Text {
  song = riff_song(2)
  for (name, fret) in [("ann", 3), ("bo", 2)] {
    _ = transcribe(sign_up(name), song, "riff", riff("6:0~2400 | - 6:{fret}"))
  }

  song
}

test "a version that clashes with a ringing note is refused, and can be sent again" with scenarios {
  with_server(() => {
    song = ringing_low_e()
    cy = claimed_by_cy(song)
    expect_clash(send(cy, song, riff("6:3", first: 2)), measure: 2)
    expect cy.get(song).int_at("sections.0.versions") == 2

    mended = send(cy, song, riff("- 6:3", first: 2))
    expect mended.status() == 201 and mended.text_at("status") == "agreed"
    expect cy.get("{song}/tablature").status() == 200
  })
}

test "a note that another string has doesn't clash" with scenarios {
  with_server(() => {
    (song, cy, di) = (ringing_low_e(), sign_up("cy"), sign_up("di"))
    low_a = riff("6:5", first: 2)
    expect transcribe(cy, song, "riff", low_a) == "disputed"
    expect transcribe(di, song, "riff", low_a) == "agreed"
    expect cy.get("{song}/tablature").json_at("sections.0.measures.1.notes")
      == `[{"tick":0,"length":480,"pitch":"A2","string":5,"fret":0}]`
  })
}

test "a version that rings into an agreed measure can clash there" with scenarios {
  with_server(() => {
    song = riff_song(2)
    for (name, length) in [("ann", 1920), ("bo", 960)] {
      _ = transcribe(sign_up(name), song, "riff", riff("6:0~{length} | 6:3"))
    }

    expect_clash(send(claimed_by_cy(song), song, riff("6:0~2400")), measure: 2)
  })
}

test "a claim on a dispute shows the agreed notes" with scenarios {
  with_server(() => {
    (song, cy) = (ringing_low_e(), sign_up("cy"))
    claimed = cy.post("{song}/sections/riff/claim", "")
    expect claimed.json_at("agreed")
      == `[{"measure":1,"tuning":"E2 A2 D3 G3 B3 E4","notes":[{"tick":0,"length":2400,"pitch":"E2","string":6,"fret":0}]}]`
    expect cy.get("/claims").json_at("claims") == "[{claimed.body}]"
  })
}

test "every other refusal comes before a clash" with scenarios {
  with_server(() => {
    song = ringing_low_e()
    expect send(sign_up("di"), song, riff("6:3", first: 2)).text_at("error") == "not_claimed"

    cy = claimed_by_cy(song)
    expect send(cy, song, riff("| 6:3")).text_at("error") == "wrong_measures"
    expect send(cy, song, riff("6:3+6:3", first: 2)).status() == 400
  })
}

test "a version that's sent as its section restarts is saved before that, or not at all"
    with scenarios {
  set_time_limit(120s)
  with_server(() => {
    (song, admin) = (ringing_low_e(), log_in("admin"))
    (cy, mended) = (claimed_by_cy(song), riff("- 6:3", first: 2))
    replies = simulate(only: [], () => tasks.map_index(3, i => {
      if i == 0 { admin.delete("{song}/sections/riff/versions") } else { send(cy, song, mended) }
    }))

    expect replies[0].status() == 204 and cy.get(song).int_at("sections.0.versions") == 0
    refused = replies[1..].filter(reply => reply.status() != 201)
    expect refused.size >= 1 and refused.all(reply => reply.text_at("error") == "not_claimed")
  })
}

// Ann and Bo agree on these notes in the first of three measures, and dispute the others.
fn disputed_after(notes: [Note], tuning: Tuning = tuned(standard)) -> Section {
  var section = Section(Shape { measures: 3 })
  for i, player in ["ann", "bo"] {
    disputed = [1920, 3840].map(start => note_in(tuning, 1, i, start))
    section.submit(player, Passage(tuning, 5760, notes + disputed))
  }

  section
}

fn check(section: Section, notes: List<Note>, tuning: Tuning = tuned(standard)) -> FittedVersion {
  FittedVersion(section, Passage(tuning, 5760, notes))
}

test "a version fits if its own tuning or an agreed one can play it all" {
  (low_d, later_low_d) = (note_in(tuned(drop_d), 6, 0), note_in(tuned(drop_d), 6, 0, 1920))
  expect check(disputed_after([low_d], tuned(drop_d)), [fretted(1, 24, 1920)]).together.tuning
    == tuned(drop_d)
  expect check(disputed_after([fretted(1, 24)]), [later_low_d], tuned(drop_d)).together.tuning
    == tuned(drop_d)

  // A tuning that's between the two would do, but nobody used it.
  expect check(
    disputed_after([fretted(1, 24)]),
    [note_in(tuned(dadgad), 6, 0, 1920)],
    tuned(dadgad),
  ) fails Clash { measure: 1 }
}

test "stretch doesn't count, and a doubled pitch counts once" {
  low_f = disputed_after([fretted(6, 1, 0, 3840)])
  _ = check(low_f, [fretted(1, 24, 1920)])
  _ = check(low_f, [fretted(6, 5, 1920), fretted(5, 0, 1920)])
  _ = check(disputed_after([fretted(6, 5, 0, 3840), fretted(5, 0, 0, 3840)]), [fretted(6, 1, 1920)])

  // A pitch that's struck again while it rings isn't a doubling.
  expect check(low_f, [fretted(6, 1, 1920)]) fails Clash { measure: 2 }
}

test "a bent note can't make way by moving to an open string" {
  (low_f, low_a) = (disputed_after([fretted(6, 1, 0, 3840)]), fretted(6, 5, 1920))
  _ = check(low_f, [low_a])
  expect check(low_f, [bent(low_a, 1)]) fails Clash { measure: 2 }
}

test "a version isn't saved if the agreed notes have changed since its check" {
  fitted = check(disputed_after([fretted(6, 0)]), [fretted(6, 3, 1920)])
  var same = disputed_after([fretted(6, 0)]), other = disputed_after([fretted(6, 0, 0, 2400)])
  expect fitted.submit_to(edit same, "cy") and same.players.size == 3
  expect not fitted.submit_to(edit other, "cy") and other.players.size == 2
}

test "a wild version is refused just if the plain model can't play it" (seed: u32) {
  var rng = random.new(seed)
  for drawn in draw_song(edit rng, each(Style.all)).sections {
    var section = Section(shape_of(drawn))
    for sent in drawn.versions {
      open = sent.map(each => each.number)
      settled = drawn.agreed.filter(takes => not open.has(takes[0].number))
      wild = draw_wild_version(edit rng, "zed", open, drawn.bar(), section.shape.ticks())
      found: Int? = {
        _ = FittedVersion(section, passage_of(wild, drawn))
        none
      } catch Clash { measure } {
        measure
      }

      expect found == clashing_measure(wild, settled, drawn.bar())
      section.submit(sent[0].player, passage_of(sent, drawn))
    }
  }
}
