import ./ranking { Position }
import ./search_routes { Scope }

test "a bookmark reads back in its own scope, and in no other" (
  scope: Scope,
  other: Scope,
  position: Position,
) {
  expect read<Position>(scope, write(scope, position)) == position
  if other != scope { expect read<Position>(other, write(scope, position)) is none }
}

test "a bookmark that's cut short or mistyped is unreadable" (
  scope: Scope,
  position: Position,
  drawn: u16,
) {
  whole = write(scope, position)
  at = drawn % whole.size
  expect read<Position>(scope, whole[..at]) is none
  expect read<Position>(
    scope,
    "{whole[..at]}{if whole[at] == 'A' { "B" } else { "A" }}{whole[at + 1..]}",
  ) is none
}
