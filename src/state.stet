// The stored data, and the rules that every change to it follows.
import error
import server/saved_state { Tx }
import server/store
import ./section { Section }

// Each role includes those below it.
pub const player_role = 0
pub const editor_role = 1
pub const admin_role = 2

pub type Title = Text where is_title(it), "must be one line of 1 to 200 characters"

fn is_title(text: Str) -> Bool {
  not text.is_blank()
    and text.char_count() <= 200
    and not text.chars.any(c => c.is_unsafe_to_print() or c is '\n' | '\t')
}

// `order` names the sections as they're played, and is empty until the song is outlined.
pub data Song {
  title: Title,
  artist: Title,
  requested_by: Text,
  outlined_by: Text? = none,
  order: List<Text> = [],
}

// A song's id and a section's name. A repeated section has just one row.
pub type SectionKey = (Text, Text)

pub data SectionIndexes { unfinished_song: store.Index<Text> }

pub SectionIndexes is store.Indexes<SectionKey, Section> {
  fn add_keys(edit self, key: SectionKey, section: Section) {
    if section.stage() != :agreed { @unfinished_song.add(key.0) }
  }
}

pub type State {
  pub songs: store.Table<Text, Song> = store.Table(),
  pub sections: store.Table<SectionKey, Section, store.InMemory, SectionIndexes> = store.Table(),
}

pub State is store.Tables

pub const database = saved_state.Database<State>.new()

pub type SongStatus = requested | transcribing | complete

pub fn State.status_of(self, song: Str) -> SongStatus {
  if @sections.count_under(song) == 0 { return :requested }
  if @sections.count_by(it => it.unfinished_song, song) > 0 { :transcribing } else { :complete }
}

// Refuses if that would throw away someone's work.
pub fn State.remove_section(edit self, key: SectionKey) {
  if not error.found(@sections.get(key)).players.is_empty() {
    fail error.conflict(
      "a section that has versions has to be restarted first",
      code: "has_versions",
    )
  }

  @sections.remove(key)
}

// What a member contributed stays when they leave, since other people's work rests on it.
pub fn State.remove_member(edit self, edit _tx: Tx, _member_id: Str) {
  State { songs: _, sections: _ } = self  // A new table won't compile until it's listed here.
}

pub State is saved_state.Stored {
  keeps_members = true

  fn rules(before: State, after: State, edit tx: Tx) {
    State { songs, sections } = after  // A new table won't compile until it's listed here.

    own_request =
      songs.all_new_values(before.songs, song => song.requested_by, id => id == tx.user_id)
    tx.guard_rule("a member requests songs only in their own name", own_request)

    same_outlines = songs.all_new_values(
      before.songs,
      song => song.order,
      order => order.is_empty(),
    ) and sections.all_changes(before.sections, (_, was, now) => was?.shape == now?.shape)
    tx.guard_rule("only an editor outlines a song", same_outlines or tx.role >= editor_role)
  }
}
