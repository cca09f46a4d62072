// The `next` and `from` of a list or a search. A bookmark holds the whole of the position where a
// page ended, so it needs nothing to be saved. Its scope is what it's good for.
import bytes { Anywhere, Bytes }
import codec
import sha256

const checksum_size = 8

// This catches mistakes, and needs no secret: a member who makes up a bookmark only picks a place
// among items that they may read.
fn checksum(scope: any Bytes<Anywhere>, content: [u8]) -> List<u8> {
  copy sha256.sha256(bytes.encode(scope) + content)[..checksum_size]
}

pub fn write(scope: any Bytes<Anywhere>, position: any Bytes<Anywhere>) -> Text {
  content = bytes.encode(position)
  codec.base64_url(checksum(scope, content) + content)
}

// Returns none if it's damaged, or was written for another scope.
pub fn read<P: Bytes<Anywhere> + Owned>(scope: any Bytes<Anywhere>, bookmark: Str) -> P? {
  sent = try codec.from_base64_exact(bookmark, codec.base64_url_safe)
  content = try sent.slice(checksum_size, sent.size)
  if sent[..checksum_size] != checksum(scope, content) { return none }
  bytes.try_decode<P>(content)
}
