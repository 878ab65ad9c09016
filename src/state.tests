// These tests break each rule in `State.rules` on purpose. The routes never do, so nothing else
// would notice if a rule were weakened.
import ./samples { submit_melody }
import ./section { Shape }

const verse: SectionKey = ("song", "verse")

fn request_by(member: Str) -> Song { Song { title: "a", artist: "b", requested_by: member } }

// The players agree on the first measure, at this fret, and dispute the second.
fn verse_by(players: [Str], fret: u8 = 0) -> Section {
  var section = Section(Shape { measures: 2 })
  for i, player in players { submit_melody(edit section, player, [(1, fret), (1, i)]) }
  section
}

fn is_allowed(member: Str, make_edit: fn(edit State)) -> Bool {
  broken_rule(member, make_edit) is none
}

// Returns the first rule that this edit breaks, when Ann and Bo have sent the verse and Cy holds
// it.
fn broken_rule(member: Str, make_edit: fn(edit State)) -> Text? {
  var before = State {}
  before.songs.put("song", Song { ..request_by("ann"), order: ["verse"] })
  before.sections.put(verse, verse_by(["ann", "bo"]))
  before.songs.put("untouched", Song { ..request_by("ann"), order: ["verse", "verse:1"] })
  before.sections.put(("untouched", "verse"), verse_by([]))
  before.claims.put(("song", "verse", "cy"), Moment.epoch() + 1h)

  role = if member == "editor" { editor_role } else { player_role }
  var after = copy before, tx = saved_state.fake_tx(member, Moment.epoch(), role)
  make_edit(edit after)
  saved_state.run_rules(before, after, edit tx)
  tx.broken_rule.map(failure => "{failure.text()}")
}

fn set_order(edit state: State, order: List<Text>) {
  state.songs.put("song", Song { ..request_by("ann"), order })
}

fn add_solo(edit state: State, solo: Section) {
  set_order(edit state, ["verse", "solo"])
  state.sections.put(("song", "solo"), solo)
}

test "only an editor changes an outline or restarts a section" {
  member = each("ann", "editor")
  may = member == "editor"
  expect is_allowed(member, state => set_order(edit state, ["verse", "verse"])) == may
  expect is_allowed(member, state => {
    state.songs.remove("untouched")
    state.sections.remove(("untouched", "verse"))
  }) == may

  expect is_allowed(member, state => state.songs.put("new", request_by("bo"))) == may
  expect is_allowed(member, state => add_solo(edit state, verse_by([]))) == may
  expect is_allowed(member, state => state.sections.put(verse, verse_by([]))) == may
}

test "a song has just the sections that its outline plays" {
  rule = "a song has just the sections that its outline plays"
  expect broken_rule("editor", state => state.songs.remove("song")) == rule
  expect broken_rule("editor", state => set_order(edit state, ["solo"])) == rule
  expect broken_rule("editor", state => set_order(edit state, ["verse", "solo"])) == rule
  expect broken_rule("editor", state => state.sections.put(("song", "solo"), verse_by([]))) == rule
  expect broken_rule("editor", state => state.sections.remove(("untouched", "verse"))) == rule
}

test "a short repeat stops inside a section that's also played whole" {
  rule = "a short repeat stops inside a section that's also played whole"
  expect is_allowed("editor", state => set_order(edit state, ["verse:1", "verse"]))
  expect broken_rule("editor", state => set_order(edit state, ["verse:1"])) == rule
  expect broken_rule("editor", state => set_order(edit state, ["verse", "verse:2"])) == rule
  expect broken_rule("editor", state => {
    state.sections.put(("untouched", "verse"), Section(Shape { measures: 1 }))
  }) == rule
}

test "a version comes from the player who holds the claim" {
  expect is_allowed("cy", state => state.sections.put(verse, verse_by(["ann", "bo", "cy"])))
  expect not is_allowed(each("cy", "di"), state => state.sections.put(verse, verse_by([
    "ann", "bo", "di",
  ])))
}

// The first measure is agreed as in `verse_by`, and each player has their own fret in the second.
fn verse_disputed_by(readings: [(Str, u8)]) -> Section {
  var section = Section(Shape { measures: 2 })
  for (player, fret) in readings { submit_melody(edit section, player, [(1, 0), (1, fret)]) }
  section
}

test "a version can settle a dispute, but can't replace an earlier player's reading" {
  (ann, bo, cy) = (each(u8(0), 5), each(u8(1), 6), each(u8(0), 1, 2, 5, 6))
  later = verse_disputed_by([("ann", ann), ("bo", bo), ("cy", cy)])

  // An agreement keeps only the reading that was matched.
  keeps_readings = if cy == ann {
    ann == 0
  } else if cy == bo {
    bo == 1
  } else {
    (ann, bo) == (0, 1)
  }

  expect is_allowed("cy", state => state.sections.put(verse, later)) == keeps_readings
}

test "a holder can't change a reading without sending a version" {
  later = verse_disputed_by([("ann", 5), ("bo", 1)])
  expect not is_allowed(each("ann", "cy", "editor"), state => state.sections.put(verse, later))
}

test "a new section has no versions" {
  expect not is_allowed("editor", state => add_solo(edit state, verse_by(["bo"])))
}

test "an agreement can't be changed or dropped" {
  expect not is_allowed("cy", state => state.sections.put(verse, verse_by(["ann", "bo", "cy"], 5)))
  expect broken_rule("editor", state => {
    state.songs.remove("song")
    state.sections.remove(verse)
  }) == "only an editor's restart undoes an agreement"
}

test "a player can't make or end someone else's claim" {
  expect not is_allowed("di", state => state.claims.remove(("song", "verse", "cy")))
  expect broken_rule("cy", state => state.claims.put(("song", "verse", "di"), Moment.epoch()))
    == "a player can't make or end someone else's claim"
}

// An editor may end Cy's claim, which frees the dispute's one place.
fn take_over(edit state: State, section: Str, player: Str) {
  state.claims.remove(("song", "verse", "cy"))
  state.claims.put(("song", section, player), Moment.epoch() + 2h)
}

test "a claim goes to a player who's new to its section" {
  rule = "a claim goes to a player who's new to its section"
  expect is_allowed("editor", state => take_over(edit state, "verse", "editor"))
  expect broken_rule("editor", state => take_over(edit state, "solo", "editor")) == rule
  expect broken_rule("ann", state => state.claims.put(("song", "verse", "ann"), Moment.epoch()))
    == rule
}

test "a dispute has one place, and a claim on it can't be extended" {
  player = each("cy", "di")
  expect broken_rule(
    player,
    state => state.claims.put(("song", "verse", player), Moment.epoch() + 2h),
  ) == "a claim takes a free place, and is never extended"
}

test "a member has at most 100 requests waiting" {
  count = each(100, 101)
  allowed =
    is_allowed("ann", state => for i in 0..count { state.songs.put("{i}", request_by("ann")) })
  expect allowed == (count == 100)
}

test "an admin's change has to leave an admin" {
  // This transaction has no members, as if its author had just removed their own account.
  role = each(editor_role, admin_role)
  var tx = saved_state.fake_tx("ann", Moment.epoch(), role)
  saved_state.run_rules(State {}, State {}, edit tx)
  expect (tx.broken_rule is none) == (role == editor_role)
}
