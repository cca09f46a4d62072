// What a field can hold.
import time
import server/store
import ./names { RecordId }
import ./number { Number }
import ./problem { Problem }

// A link holds one record of the named type.
pub type Kind = number | text | date | boolean | link(Text)
pub Kind is store.Row

pub Kind is Shown {
  fn text(self) -> Text {
    match self {
      :number => "a number"
      :text => "text"
      :date => "a date"
      :boolean => "a boolean"
      :link(type_name) => "a link to {type_name}"
    }
  }
}

// A field of any kind may be blank, and only a formula's may be an error.
pub type Value =
  | blank
  | number(Number)
  | text(FieldText)
  | date(time.Date)
  | boolean(Bool)
  | link(RecordId)
  | error(Problem)

// Empty text is the same as no text, so it's always `:blank`.
pub type FieldText = Text where 1 <= it.size <= max_text_bytes

pub const max_text_bytes = 10_000

pub fn Value.of_text(take text: Text) -> Value {
  if text.is_empty() { return :blank }
  :text(FieldText.of(text) else fail Problem.text_too_long)
}

// As a condition, a blank counts as false.
pub fn Value.is_true(self) -> Bool { self is :boolean(true) }

pub fn Value.fits(self, kind: Kind) -> Bool {
  match self {
    :blank | :error(_) => true
    :number(_) => kind is :number
    :text(_) => kind is :text
    :date(_) => kind is :date
    :boolean(_) => kind is :boolean
    :link(target) => kind is :link(type_name) and type_name == target.type_name
  }
}
