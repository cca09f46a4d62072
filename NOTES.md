# Notes

## Open questions
None.

## Rules that must always hold
1. No value is ever stale. Each equals what a full recalculation would give, whatever was edited, moved, deleted or redefined.
2. An edit tells me everything that changed and nothing else, and recomputes only what depends on it.
3. No formula depends on itself. One that would is refused, and I'm shown the loop.
4. A formula that was accepted never meets a value of the wrong kind, a missing field or a missing record.
5. A sum is exact. A division by zero or a number that's too large shows as an error, and never as a wrong number.
6. Only administrators change types and formulas, only editors and administrators change records, and nobody types over a computed value or clears one.
7. An edit is saved together with all that follows from it, or not at all.
8. A search gives me every record that matches and no other, in the order that I asked for.
9. A search's count and sum are exact, and cover all of its pages. An error is never passed off as a number.
10. While I page through a search, a record that keeps matching and keeps its sort value comes exactly once, whatever else is edited.
11. Only the records that I asked for are deleted, and every other record keeps what was entered in it.
12. A deletion's `deleted` names each record that went, once, and no other.
13. If a record that stays links to one that would go, as a shipment might to one of an order's lines, the deletion gets 409 `in_use`, and nothing is deleted.
14. A list goes on from where I asked, or is refused. It never silently starts again or ignores a parameter.
15. A new owner can shut out any earlier one, and only a later owner can shut them out.
16. An explanation names whoever last changed a plain value, even to a blank.

## Other rules
- Every member may read every record. Nobody signs up by themselves, and what a removed member entered stays.
- An owner who has been demoted is an ordinary member, whom an earlier owner may change or remove like any other.
- A name is 1 to 64 of a-z, 0-9 and _, starts with a letter, and isn't `and`, `or`, `not`, `true`, `false` or `where`.
- A field keeps its name and kind, and stays plain or computed, until it's deleted. A link is always plain, and leads to at most one record.
- A value depends on all that its formula names, in both branches of a condition. If it's recomputed and comes out the same, what reads it isn't recomputed.
- Loops are found between fields, and not between records. So a total over a tree of one type, such as a category's that adds up its subcategories' totals, is a loop and is refused.
- There's no `today()`, since a value would go stale without any edit.
- A number that's entered with too many digits is refused, and not rounded. Trailing zeros aren't kept, so 1.50 comes back as "1.5". `round` sends ties away from zero.
- Products and quotients are rounded at the 12th decimal place, with ties going to the even digit.
- A blank isn't zero: `price - discount` is blank while the discount is, and `sum` skips blanks.
- Arithmetic, `min`, `max` and the date functions give a blank if they're given one, and so does a path through a blank link. A blank divided by zero is still an error.
- A blank counts as false in a condition, and equals only a blank or false. `<`, `<=`, `>` and `>=` are false if either side is blank.
- Empty text is blank, and text functions treat a blank as empty. Text is compared exactly and ordered by code point, and `length` counts code points.
- An error spreads to whatever reads it, apart from `if_error`. A rollup with an error in any record that it includes is that error, taken from the lowest id. `if`, `and`, `or` and `coalesce` ignore an operand that they don't need.
- A sum or a count of no records is 0. `add_months` ends on the month's last day if the day doesn't exist.
- A new record's changes go from null, and a deleted record's go to null. Entering the value that a field already has changes nothing, not even who entered it, and neither does sending null for a blank.
- Of two edits to the same field, the later one wins.
- An edit that reaches too far, by the limits in README.md, is refused whole. Nothing is recalculated in the background.
- An edit that's cancelled for keeping others waiting, and a write past the limit on idempotency keys, each get a `message` of their own. No other refusal gets either.
- A retry needn't repeat a large list of changes. A repeat of a write whose reply was over 1 MiB, or over 2,000 bytes once memory is half full, gets 409 `already_done`, and not the list of changes.
- Links among the records that are deleted together don't stop the deletion. A record that links to itself by one of the links in `with` is listed once, first.
- A `with` has no spaces, even after a comma. A record that doesn't exist gets 404 whatever `with` names. A deletion ignores any other parameter.
- A list of a type that doesn't exist gets 404, whatever its `from` or its unknown parameters.
- A search's empty `from` asks for the first page, as a list's does. Any other empty parameter is refused, and so is one that's sent twice, or a `linked` with nothing after its colon.
- A search's formula that's too long is a `bad_formula`, at position 1.
- A `from` needs the same `sort`, letter for letter, but `linked`, `where`, `sum` and `limit` may change between pages. It's refused if its sort value is no longer of the kind that `sort` gives, as after a field is deleted and defined anew.
