// The stored data, and the rules that every change has to follow.
//
// A coach has one studio, whose id is her member id. Every row is private to its studio.
import unicode
import server/private_rows { Private }
import server/saved_state { Tx }
import server/store

pub type Title = Text where is_written(it, 200), "must have 1 to 200 characters"

fn is_written(text: Str, max_chars: Int) -> Bool {
  not unicode.trim(text).is_empty() and text.char_count() <= max_chars
}

pub data Studio { name: Title }

pub type State { pub studios: store.Table<Text, Private<Studio>> = store.Table() }
pub State is store.Tables

pub const database = saved_state.Database<State>.new()

// Deletes a removed member's studio. The library calls it as that member.
pub fn State.remove_member(edit self, edit tx: Tx, _member_id: Str) {
  State { studios: _ } = self  // A new table won't compile until it's listed here.
  @studios.remove(tx.user_id)
}

pub State is saved_state.Stored {
  keeps_members = true

  fn rules(before: State, after: State, edit tx: Tx) {
    State { studios } = after  // A new table won't compile until it's listed here.

    only_coach = studios.all_changes(before.studios, (id, _, _) => id == tx.user_id)
    tx.guard_rule("only its coach changes a studio", only_coach)
  }
}
