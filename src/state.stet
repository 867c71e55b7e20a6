// The stored data, and the rules that it follows.
import server/saved_state { Tx }
import server/store
import ./digest { Digest }

pub const max_content_bytes = 1 << 40
pub type ContentSize = Int where 0 <= it <= max_content_bytes

// The bytes themselves are in a file, which is saved before this row is (contents.stet).
pub data Content { size: ContentSize }

pub type State { pub contents: store.Table<Digest, Content> = store.Table() }
pub State is store.Tables

pub const database = saved_state.Database<State>.new()

pub State is saved_state.Stored {
  // This runs after every change. If a rule is broken, nothing is saved.
  fn rules(before: State, after: State, edit tx: Tx) {
    // A new table won't compile until it's listed here.
    State { contents } = after

    tx.guard_rule("a content never changes", contents.all_old_rows(before.contents, _ => false))
  }
}
