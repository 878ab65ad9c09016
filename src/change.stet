// What `State.rules` asks of a change to the stored data. A row's `old_` value is none if the
// change adds it, and its `new_` value is none if the change removes it.
import server/members { Members }
import ./outline { played_whole }
import ./state { State, admin_role, count_admins, editor_role }

const max_waiting_requests = 100

// `role` is the one that the author had as the change began.
pub data Change { before: read State, after: read State, author: Text, role: Int, now: Moment }

pub fn Change.is_by_editor(self) -> Bool { @role >= editor_role }

// Every song that it changes is the author's waiting request, and no section is added, removed or
// reshaped.
pub fn Change.only_touches_own_requests(self) -> Bool {
  own_requests = @after.songs.all_changes(@before.songs, (_, old_song, new_song) => {
    old_song?.is_waiting_request_of(@author) != false
      and new_song?.is_waiting_request_of(@author) != false
  })

  own_requests and @after.sections.all_changes(@before.sections, (_, old_section, new_section) => {
    old_section?.shape == new_section?.shape
  })
}

// Returns each song whose row was changed, or whose sections were added, removed or reshaped. It's
// there once, since one change may reshape a thousand of them.
pub fn Change.songs_with_new_outlines(self) -> Set<Text> {
  // A table has no list of its changed rows, but `all_changes` visits each of them for as long as
  // it's told true.
  var ids = Set<Text>()
  _ = @after.songs.all_changes(@before.songs, (id, _, _) => {
    _ = ids.add(id)
    true
  })

  _ = @after.sections.all_changes(@before.sections, ((id, _), old_section, new_section) => {
    if old_section?.shape != new_section?.shape { _ = ids.add(id) }
    true
  })

  ids
}

// Otherwise a repeat could have no section to play, or agreed work could drop out of its song.
pub fn Change.leaves_outlined_sections(self, id: Str) -> Bool {
  count = @after.sections.count_under(id)
  song = @after.songs.get(id) else return count == 0
  names = Set.of(song.entries().map(entry => Text(entry.name)))
  count == names.size and names.all(name => @after.sections.has((id, name)))
}

pub fn Change.leaves_valid_stops(self, id: Str) -> Bool {
  order = @after.songs.get(id)?.entries() else return true
  whole_names = played_whole(order)

  // `get` would copy a section's notes for each of its repeats.
  order.all(entry => {
    whole_names.has(entry.name)
      and @after.sections.read((id, entry.name), section => entry.fits(section.shape)) == true
  })
}

// A section with no players has no readings either, by the claims on its type.
pub fn Change.takes_versions_from_holder(self) -> Bool {
  @after.sections.all_changes(@before.sections, (key, old_section, new_section) => {
    later = new_section else return true
    earlier = old_section else return later.players.is_empty()
    if later.players.is_empty() { return @is_by_editor() }
    @before.holds(key, @author, @now) and later.adds_version_to(earlier, @author)
  })
}

pub fn Change.keeps_agreements(self) -> Bool {
  @after.sections.all_changes(@before.sections, (_, old_section, new_section) => {
    earlier = old_section else return true
    later = new_section else return earlier.players.is_empty()
    (@is_by_editor() and later.players.is_empty()) or later.keeps_agreements_of(earlier)
  })
}

// An editor may end anyone's claim, and anyone may remove one that has expired.
pub fn Change.spares_others_claims(self) -> Bool {
  @after.claims.all_changes(@before.claims, ((song, name, player), _, new_expiry) => {
    may_end = @is_by_editor() or not @before.holds((song, name), player, @now)
    player == @author or (new_expiry is none and may_end)
  })
}

pub fn Change.gives_claims_to_newcomers(self) -> Bool {
  @after.claims.all_changes(@before.claims, ((song, name, player), _, new_expiry) => {
    if new_expiry is none { return true }
    @after.sections.get((song, name)) is some(section) and not section.players.has(player)
  })
}

pub fn Change.claims_free_places(self) -> Bool {
  @after.claims.all_changes(@before.claims, ((song, name, player), _, new_expiry) => {
    if new_expiry is none { return true }
    section = @after.sections.get((song, name)) else return false
    not @before.holds((song, name), player, @now)
      and @after.holders((song, name), @now).size <= section.players_wanted()
  })
}

pub fn Change.keeps_to_request_limit(self) -> Bool {
  @after.songs.count_by(it => it.waiting_requester, @author) <= max_waiting_requests
}

// `remaining` has the members after the change. An admin only loses their role by leaving, so the
// admins needn't be counted at any other change.
pub fn Change.leaves_an_admin(self, remaining: Members) -> Bool {
  is_admin_leaving = @role >= admin_role and remaining.get(@author)?.role != @role
  not is_admin_leaving or count_admins(remaining) > 0
}
