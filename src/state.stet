// The stored data, and the rules that every change to it follows.
import error
import server/members { Members }
import server/saved_state { Tx }
import server/store
import ./change { Change }
import ./outline { Entry }
import ./section { Section }

// Each role includes those below it.
pub const player_role = 0
pub const editor_role = 1
pub const admin_role = 2

pub fn count_admins(everyone: Members) -> Int {
  everyone.list().items.count(member => member.role >= admin_role)
}

pub type Title = Text where is_title(it), "must be one line of 1 to 200 characters"

fn is_title(text: Str) -> Bool {
  not text.is_blank()
    and text.char_count() <= 200
    and not text.chars.any(c => c.is_unsafe_to_print() or c is '\n' | '\t')
}

// `order` has the outline's entries as they were sent, and is empty until the song is outlined.
pub data Song {
  title: Title,
  artist: Title,
  requested_by: Text,
  outlined_by: Text? = none,
  order: List<Text> = [],
}

pub fn Song.entries(self) -> List<Entry> {
  @order.map(text => Entry.read(text) else panic("a saved order has a bad entry"))
}

pub fn Song.is_waiting_request_of(self, member: Str) -> Bool {
  @order.is_empty() and @requested_by == member
}

pub data SongIndexes { waiting_requester: store.Index<Text> }

pub SongIndexes is store.Indexes<Text, Song> {
  fn add_keys(edit self, _id: Text, song: Song) {
    if song.order.is_empty() { @waiting_requester.add(song.requested_by) }
  }
}

// A song's id and a section's name. A repeated section has just one row.
pub type SectionKey = (Text, Text)

// The queue has disputes first. Within a rank it goes by key, so older songs come first.
pub data SectionIndexes { unfinished_song: store.Index<Text>, queue_rank: store.Index<Int> }

pub SectionIndexes is store.Indexes<SectionKey, Section> {
  fn add_keys(edit self, key: SectionKey, section: Section) {
    stage = section.stage()
    if stage != :agreed { @unfinished_song.add(key.0) }
    if stage == :disputed { @queue_rank.add(0) }
    if stage == :transcribing { @queue_rank.add(1) }
  }
}

// A song's id, a section's name and a player's id. The row is when the claim expires.
pub type ClaimKey = (Text, Text, Text)

pub data ClaimIndexes { player: store.Index<Text> }

pub ClaimIndexes is store.Indexes<ClaimKey, Moment> {
  fn add_keys(edit self, key: ClaimKey, _expires: Moment) { @player.add(key.2) }
}

pub type State {
  pub songs: store.Table<Text, Song, store.InMemory, SongIndexes> = store.Table(),
  pub sections: store.Table<SectionKey, Section, store.InMemory, SectionIndexes> = store.Table(),
  pub claims: store.Table<ClaimKey, Moment, store.InMemory, ClaimIndexes> = store.Table(),
}

pub State is store.Tables

pub const database = saved_state.Database<State>.new()

pub type SongStatus = requested | transcribing | complete

pub fn State.status_of(self, song: Str) -> SongStatus {
  if @sections.count_under(song) == 0 { return :requested }
  if @sections.count_by(it => it.unfinished_song, song) > 0 { :transcribing } else { :complete }
}

// Refuses if that would throw away someone's work.
pub fn State.remove_section(edit self, key: SectionKey) {
  if not error.found(@sections.get(key)).players.is_empty() {
    fail error.conflict(
      "a section that has versions has to be restarted first",
      code: "has_versions",
    )
  }

  @sections.remove(key)
  _ = @claims.remove_range(:under(key))
}

pub fn State.holds(self, key: SectionKey, player: Str, now: Moment) -> Bool {
  @claims.get((key.0, key.1, player)) is some(expires) and now < expires
}

// Returns the players whose claims on a section haven't expired.
pub fn State.holders(self, key: SectionKey, now: Moment) -> List<Text> {
  @claims.keys_in(:under(key))
    .map(((_, _, player)) => player)
    .filter(player => @holds(key, player, now))
}

// Returns the sections that a player holds, each with the time that the claim expires.
pub fn State.claims_of(self, player: Str, now: Moment) -> List<(SectionKey, Moment)> {
  claimed = @claims
    .all_with_key(it => it.player, player)
    .to_list()
    .map((((song, name, _), expires)) => ((song, name), expires))
  claimed.filter(((key, _)) => @holds(key, player, now))
}

// Once a place has gone to someone else, its old claim mustn't come back if the clock is set back.
pub fn State.remove_expired_claims(edit self, key: SectionKey, now: Moment) {
  for claim_key in @claims.keys_in(:under(key)) {
    if not @holds(key, claim_key.2, now) { @claims.remove(claim_key) }
  }
}

// What a member contributed stays when they leave, since other people's work rests on it.
pub fn State.remove_member(edit self, edit _tx: Tx, member_id: Str) {
  State { songs: _, sections: _, claims: _ } = self  // A new table has to be listed here.
  for key in @claims.all_with_key(it => it.player, member_id).keys() { @claims.remove(key) }
}

pub State is saved_state.Stored {
  keeps_members = true

  // change.stet has what each rule tests. All are checked at every change, and those with a `proved
  // require` are also proved of every route.
  fn rules(before: State, after: State, edit tx: Tx) {
    State { songs: _, sections: _, claims: _ } = after  // A new table has to be listed here.
    change = Change { before, after, author: tx.user_id, role: tx.role, now: tx.now }

    kept_outlines = tx.keeps_rule(
      "only an editor outlines a song, or touches someone else's request",
      change.is_by_editor() or change.only_touches_own_requests(),
    )
    proved require kept_outlines

    outlined = change.songs_with_new_outlines()
    tx.guard_rule(
      "a song has just the sections that its outline plays",
      outlined.all(id => change.leaves_outlined_sections(id)),
    )

    tx.guard_rule(
      "a short repeat stops inside a section that's also played whole",
      outlined.all(id => change.leaves_valid_stops(id)),
    )

    kept_by_holder = tx.keeps_rule(
      "a version comes from a new player who holds a claim",
      change.takes_versions_from_holder(),
    )
    proved require kept_by_holder

    kept_agreements =
      tx.keeps_rule("only an editor's restart undoes an agreement", change.keeps_agreements())
    proved require kept_agreements

    tx.guard_rule("a player can't make or end someone else's claim", change.spares_others_claims())

    kept_by_newcomer = tx.keeps_rule(
      "a claim goes to a player who's new to its section",
      change.gives_claims_to_newcomers(),
    )
    proved require kept_by_newcomer

    tx.guard_rule("a claim takes a free place, and is never extended", change.claims_free_places())

    tx.guard_rule(
      "a member has a limited number of requests waiting",
      change.keeps_to_request_limit(),
      message: "You have too many requests waiting for an outline.",
    )

    tx.guard_rule("an admin remains", change.leaves_an_admin(tx.members))
  }
}
