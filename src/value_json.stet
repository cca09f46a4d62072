// Values as the API reads and writes them.
import json { Tree }
import time
import ./names { RecordId }
import ./number { Number }
import ./value { Kind, Value, max_text_bytes }

// A number is written as a string, since many clients would round a JSON number.
pub fn write(value: Value) -> json.RawJson {
  match value {
    :blank => json.encode_raw(Tree.null)
    :number(number) => json.encode_raw("{number}")
    :text(text) => json.encode_raw(text)
    :date(date) => json.encode_raw(date)
    :boolean(is_true) => json.encode_raw(is_true)
    :link(target) => json.encode_raw(target.id)
    :error(problem) => json.object().put("error", problem.name).finish_raw()
  }
}

// Returns none unless this is a value of that kind.
pub fn read(sent: Tree, kind: Kind) -> Value? {
  match (kind, sent) {
    (_, :null) => Value.blank
    (:number, :number(number)) => Value.number(try Number.read(number.source))
    (:number, :text(text)) => Value.number(try Number.read(text))
    (:text, :text(text)) => Value.of_text(text) catch _ { return none }
    (:date, :text(text)) => Value.date(try time.Date.parse(text))
    (:boolean, :bool(is_true)) => Value.boolean(is_true)
    (:link(type_name), :text(id)) => Value.link(RecordId { type_name, id })
    else => none
  }
}

// Says what `read` accepts.
pub fn expected(kind: Kind) -> Text {
  match kind {
    :number => "a number with at most 18 digits before the point and 12 after it"
    :text => "text of at most {max_text_bytes} bytes"
    :date => "a date such as 2027-01-31"
    :boolean => "true or false"
    :link(type_name) => "the id of a record of {type_name}"
  }
}
