// The stored data, and the rules that every change to it has to pass.
import server/saved_state { Tx }
import server/store
import ./access { Role }

pub const name_start = ascii_set_where(c => c is 'a'..='z')
pub const name_letters = ascii_set_where(c => c is 'a'..='z' | '0'..='9' | '_')

fn is_name(text: Str) -> Bool {
  1 <= text.size <= 64 and name_start.has(text[0]) and text.skip(0, name_letters) == text.size
}

// The name of a record type or a field, as a formula spells it.
pub type Name = Text where is_name(it), "must be 1 to 64 of a-z, 0-9 and _, starting with a letter"

pub data RecordType {}

pub type State { pub types: store.Table<Text, RecordType> = store.Table() }
pub State is store.Tables

pub const database = saved_state.Database<State>.new()

pub State is saved_state.Stored {
  keeps_members = true

  fn rules(before: State, after: State, edit tx: Tx) {
    // A new table won't compile until it's listed here.
    State { types } = after

    by_administrator =
      types.all_changes(before.types, (_, _, _) => tx.role >= Role.administrator.rank)
    tx.guard_rule("only administrators change types and fields", by_administrator)

    within_quota = types.size() <= 200
    tx.guard_rule("there are at most 200 types", within_quota, message: "There are too many types.")
  }
}
