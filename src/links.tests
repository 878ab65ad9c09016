// What the server does with hammer-ons, pull-offs and slides.
import server/scenarios
import ./riffs { riff }
import ./scenes { riff_song, sign_up, transcribe, with_server }

test "a link that can't be played is refused with its measure, and keeps its claim" with scenarios {
  with_server(() => {
    (ann, path) = (sign_up("ann"), "{riff_song(2)}/sections/riff")
    _ = ann.post("{path}/claim", "")
    good = riff("| 3:5 h7")
    bad = ["7 h5", "5 h5", "5 p7", "5 p5", "0 /2", `2 \0`, "5 /5", "h7", "5 2:h7", "5 - h7"]
    others = [good.replace("hammer", "tap"), good.replace(`0,"length":480`, `0,"length":479`)]
    for version in bad.map(notes => riff("| 3:{notes}")) + others {
      refused = ann.post("{path}/versions", version)
      expect refused.status() == 400 and refused.text_at("message").starts_with("measure 2 ")
    }

    expect ann.post("{path}/versions", good).status() == 201
  })
}

test "a link may cross a bar line, but only from a note in the same version" with scenarios {
  with_server(() => {
    (song, cy) = (riff_song(2), sign_up("cy"))
    _ = transcribe(sign_up("ann"), song, "riff", riff("- - 3:7 p5 | h7"))
    _ = transcribe(sign_up("bo"), song, "riff", riff("- - 3:7 5 | 8"))
    claimed = cy.post("{song}/sections/riff/claim", "")
    expect claimed.text_at("agreed.0.notes.1.link") == "pull"
    expect claimed.json_at("disputed.0.notes")
      == `[{"tick":0,"length":480,"pitch":"D4","string":3,"fret":7,"link":"hammer"}]`

    versions = "{song}/sections/riff/versions"
    expect cy.post(versions, riff("3:h7", first: 2)).status() == 400
    expect cy.post(versions, riff("3:7", first: 2)).text_at("status") == "agreed"
  })
}
