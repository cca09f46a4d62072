// A search's `next` and `from`. A bookmark holds the whole of the position where a page ended, so
// it needs nothing to be saved.
import bytes
import codec
import sha256
import ./ranking { Direction, Position }

// What a bookmark is good for. `sort` is the formula as it was written.
pub data Scope { type_name: Text, sort: Text?, direction: Direction }
Scope is bytes.Bytes { is_saved = false }

const checksum_size = 8

// This catches mistakes, and needs no secret: a member who makes up a bookmark only picks a place
// among records that they may read.
fn Scope.checksum(self, content: [u8]) -> List<u8> {
  copy sha256.sha256(bytes.encode(self) + content)[..checksum_size]
}

pub fn write(scope: Scope, position: Position) -> Text {
  content = bytes.encode(position)
  codec.base64_url(scope.checksum(content) + content)
}

// Returns none if it's damaged, or was written for another scope.
pub fn read(scope: Scope, bookmark: Str) -> Position? {
  sent = try codec.from_base64_exact(bookmark, codec.base64_url_safe)
  content = try sent.slice(checksum_size, sent.size)
  if sent[..checksum_size] != scope.checksum(content) { return none }
  bytes.try_decode<Position>(content)
}
