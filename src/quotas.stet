// The limits whose refusals give their number. The server only sends text that's a literal, so each
// number is written once, in its message, and is read from there when the program is built.

pub data Quota { most: Int, message: Literal }

// Stops the build unless the message has just one number.
fn Quota.new(message: Literal) -> Quota {
  numbers = message.replace(",", "").words().filter_map(word => word.to_int())
  [most] = numbers else panic("a quota's message has just one number")
  Quota { most, message }
}

expect Quota("Sorry, 1,500 is the most.").most == 1_500

pub const types = Quota("There can be at most 200 types.")
pub const fields_per_type = Quota("A type can have at most 200 fields.")

// A day is how long the store keeps a key.
pub const keys_per_member = Quota(
  "a member may use 100,000 idempotency keys in a day, and you have used them all. Nothing was saved"
)
