# Notes

## Open questions
None.

## Rules that must always hold
1. No value is ever stale. Each equals what a full recalculation would give, whatever was edited, moved, deleted or redefined.
2. An edit tells me everything that changed and nothing else, and recomputes only what depends on it.
3. An edit is saved together with all that follows from it, or not at all.
4. No formula depends on itself. One that would is refused, and I'm shown the loop.
5. A formula that was accepted never meets a value of the wrong kind, a missing field or a link to a missing record. So if a record that stays links to one that would go, the deletion gets 409 `in_use`, and nothing is deleted.
6. Sums and counts are exact, and a search's cover all of its pages. A division by zero, a number that's too large or any other error shows as an error, and never as a number.
7. A search gives me every record that matches and no other, in the order that I asked for. While I page through it, a record that keeps matching and keeps its sort value comes exactly once, whatever else is edited.
8. A list goes on from where I asked, or is refused. It never silently starts again or ignores a parameter.
9. Only the records that I asked for are deleted, and every other record keeps what was entered in it. `deleted` names each record that went, once, and no other.
10. An explanation names whoever last changed a plain value, even to a blank.
11. Only administrators change types and formulas, only editors and administrators change records, and nobody types over a computed value or clears one.
12. A new owner can shut out any earlier one, and only a later owner can shut them out.

## Other rules
**Members**
- What a removed member entered stays. An explanation then gives their id, but no `name`.
- An owner who has been demoted is an ordinary member, whom an earlier owner may change or remove like any other.

**Fields and formulas**
- A name is 1 to 64 of a-z, 0-9 and _, starts with a letter, and isn't `and`, `or`, `not`, `true`, `false` or `where`.
- A field can't be renamed. A link is always plain, and leads to at most one record.
- A value depends on all that its formula names, in both branches of a condition. If it's recomputed and comes out the same, what reads it isn't recomputed.
- Loops are found between fields, and not between records. So a total over a tree of one type, such as a category's that adds up its subcategories' totals, is a loop and is refused.
- There's no `today()`, since a value would go stale without any edit. `add_months` ends on the month's last day if the day doesn't exist.
- A formula that's too long gets `bad_request` as a field's, and `bad_formula` at position 1 as a search's.

**Numbers, text, blanks and errors**
- A number that's entered with too many digits is refused, and not rounded. Trailing zeros aren't kept, so 1.50 comes back as "1.5".
- `round` sends a tie away from zero. When a product or a quotient is rounded to fit, a tie goes to the even digit.
- Arithmetic, `min`, `max` and the date functions give a blank if they're given one, and so does a path through a blank link. A blank divided by zero is still an error. A sum or a count of no records is 0.
- A blank counts as false in a condition, and equals only a blank or false. `<`, `<=`, `>` and `>=` are false if either side is blank.
- Empty text is blank, and text functions treat a blank as empty. Text is compared exactly and ordered by code point, and `length` counts code points.
- An error spreads to whatever reads it, apart from `if_error`. `if`, `and`, `or` and `coalesce` ignore an operand that they don't need.

**Edits and deletions**
- A new record's changes go from null, and a deleted record's go to null. Sending the value that a field already has, or null for a blank, changes nothing.
- Of two edits to the same field, the later one wins.
- A repeat of a write whose reply was over 1 MiB, or over 2,000 bytes once memory is half full, gets 409 `already_done`, and not the list of changes.
- A `with` has no spaces, even after a comma. A record that doesn't exist gets 404 whatever `with` names. A deletion ignores any other parameter.

**Lists and searches**
- A list or a search of a type that doesn't exist gets 404, whatever its `from` says. So does a list with an unknown parameter, but a search refuses that first.
- A search refuses an empty parameter other than `from`, one that's sent twice, and a `linked` with nothing after its colon.
- A search's `sort` has to stay the same letter for letter, but `linked`, `where`, `sum` and `limit` may change between pages. A `from` is refused if its sort value is no longer of the kind that `sort` gives, as after a field is deleted and defined anew.
