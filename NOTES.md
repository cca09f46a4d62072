# Notes

## Open questions
- **May a formula read the same field of another record?** A category's total that adds up its subcategories' totals is one example. Loops are found between fields, and not between records, so it's refused. In return, no edit to a record can ever make a loop.
- **Is a blank number zero?** Here it isn't: `price - discount` is blank while the discount is, and `sum` skips blanks. A formula that means zero says `coalesce(discount, 0)`.
- **How exact are products and quotients?** The spec only says that sums are. The others are rounded at the 12th decimal place, with ties going to the even digit.

## Rules that must always hold
1. No value is ever stale. Each equals what a full recalculation would give, whatever was edited, moved, deleted or redefined.
2. An edit tells me everything that changed and nothing else, and recomputes only what depends on it.
3. No formula depends on itself. One that would is refused, and I'm shown the loop.
4. A formula that was accepted never meets a value of the wrong kind, a missing field or a missing record.
5. A sum is exact. A division by zero or a number that's too large shows as an error, and never as a wrong number.
6. Only administrators change types and formulas, only editors and administrators change records, and nobody types over a computed value.
7. An edit is saved together with all that follows from it, or not at all.
