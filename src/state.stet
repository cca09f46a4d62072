// The stored data, and the rules that every change to it has to pass.
import server/saved_state { Tx }
import server/store
import ./access { Role }
import ./names { FieldId }
import ./value { Kind }

pub data RecordType {}
pub data Field { kind: Kind }

pub type State {
  pub types: store.Table<Text, RecordType> = store.Table(),
  pub fields: store.Table<(Text, Text), Field> = store.Table(),  // by type and name
}

pub State is store.Tables

pub const database = saved_state.Database<State>.new()

pub fn State.fields_of(self, type_name: Str) -> List<(FieldId, Field)> {
  @fields.all().under(type_name).map(row => (FieldId { type_name, name: row.key().1 }, row.value()))
}

pub State is saved_state.Stored {
  keeps_members = true

  fn rules(before: State, after: State, edit tx: Tx) {
    // A new table won't compile until it's listed here.
    State { types, fields } = after

    is_administrator = tx.role >= Role.administrator.rank
    by_administrator = types.all_changes(before.types, (_, _, _) => is_administrator)
      and fields.all_changes(before.fields, (_, _, _) => is_administrator)
    tx.guard_rule("only administrators change types and fields", by_administrator)

    kind_is_kept = fields.all_changes(before.fields, (_, was, now) => {
      was is none or now is none or was?.kind == now?.kind
    })

    tx.guard_rule("a field keeps its kind", kind_is_kept)

    tx.guard_rule(
      "there are at most 200 types",
      types.size() <= 200,
      message: "There can be at most 200 types.",
    )
    few_fields = fields.all_changes(
      before.fields,
      ((type_name, _), _, _) => fields.count_under(type_name) <= 200,
    )
    tx.guard_rule(
      "a type has at most 200 fields",
      few_fields,
      message: "A type can have at most 200 fields.",
    )
  }
}
