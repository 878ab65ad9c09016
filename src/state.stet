// The stored data, and the rules that every change to it follows.
import server/saved_state { Tx }
import server/store

// Each role includes those below it.
pub const player_role = 0
pub const editor_role = 1
pub const admin_role = 2

pub type Title = Text where is_title(it), "must be one line of 1 to 200 characters"

fn is_title(text: Str) -> Bool {
  not text.is_blank()
    and text.char_count() <= 200
    and not text.chars.any(c => c.is_unsafe_to_print() or c is '\n' | '\t')
}

pub data Song { title: Title, artist: Title, requested_by: Text }

pub type State { pub songs: store.Table<Text, Song> = store.Table() }
pub State is store.Tables

pub const database = saved_state.Database<State>.new()

// What a member contributed stays when they leave, since other people's work rests on it.
pub fn State.remove_member(edit self, edit _tx: Tx, _member_id: Str) {
  State { songs: _ } = self  // A new table won't compile until it's listed here.
}

pub State is saved_state.Stored {
  keeps_members = true

  fn rules(before: State, after: State, edit tx: Tx) {
    State { songs } = after  // A new table won't compile until it's listed here.

    own_request =
      songs.all_new_values(before.songs, song => song.requested_by, id => id == tx.user_id)
    tx.guard_rule("a member requests songs only in their own name", own_request)
  }
}
