// What a field can hold.
import server/store

// A link holds one record of the named type.
pub type Kind = number | text | date | boolean | link(Text)
pub Kind is store.Row

pub Kind is Shown {
  fn text(self) -> Text {
    match self {
      :number => "a number"
      :text => "text"
      :date => "a date"
      :boolean => "a boolean"
      :link(type_name) => "a link to {type_name}"
    }
  }
}
