// How types, fields and records are referred to.
import server/store

const name_start = ascii_set_where(c => c is 'a'..='z')
pub const name_letters = ascii_set_where(c => c is 'a'..='z' | '0'..='9' | '_')

pub fn is_keyword(word: Str) -> Bool { word is "and" | "or" | "not" | "true" | "false" | "where" }

fn is_name(text: Str) -> Bool {
  1 <= text.size <= 64
    and name_start.has(text[0])
    and text.skip(0, name_letters) == text.size
    and not is_keyword(text)
}

// The name of a type or a field, as a formula spells it.
pub type Name = Text
  where is_name(it), "must be 1 to 64 of a-z, 0-9 and _, start with a letter, and not be a keyword"

pub data FieldId { type_name: Text, name: Text }
pub FieldId is store.Row

pub fn FieldId.key(self) -> (Text, Text) { (@type_name, @name) }

pub FieldId is Shown {
  fn text(self) -> Text { "{@type_name}.{@name}" }
}

pub data RecordId { type_name: Text, id: Text }

pub fn RecordId.key(self) -> (Text, Text) { (@type_name, @id) }

// Where a value is: one field of one record.
pub data Place { record: RecordId, field: Text }

// A name or an id, as a claim takes it. A claim's other texts may be too long to put in a record.
pub type AnyName = Text where it.size <= Size.max_items()

pub spec fn FieldId.in_record(self, id: AnyName) -> Place {
  Place { record: RecordId { type_name: @type_name, id }, field: @name }
}

pub spec fn Place.field_id(self) -> FieldId {
  FieldId { type_name: @record.type_name, name: @field }
}
