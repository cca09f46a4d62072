# Reviews

## 2027-01-06, at 4e8869b
**No bug was found.** I read the code and its claims, and tried these on the built server:

- **Deleting.** About 30 spellings of `with`, and retries with the same key and another `with`. I compared 5,000 random writes with a model of my own, on three types that link to each other and to themselves. Of those, 523 were deletions that went through and 1,452 were refused. The values, `changes`, `deleted` and refusals all agreed.
- **Odd input.** Extreme numbers and dates, unusual Unicode, repeated JSON names, and the longest and deepest formulas. Searches were paged both ways through ties, blanks, errors and texts of 10,000 bytes.
- **Callers.** A stranger, each role, a demoted and a removed member, and two members with the same `Idempotency-Key`. Twelve writers worked at once while the server was killed, three times.
- **Stored data.** The server was killed at six points in or just after a deletion of 100,000 lines, and each time all or none of them had gone. It refused to start on a journal that was cut short, damaged or missing, or on a folder that's in use. A folder reached through a link worked.
- **Sizes.** 200 types of 200 fields, with a chain of 39,600 formulas, and every page of the explanation of a total of 100,000 lines. No edit that was refused for its size saved anything.
- **Gaps that the owner has settled.** Blanks in a sum, a sort value that changes between pages, and a retry of a large write all do what README.md and NOTES.md say.

### For the owner to decide
None of these breaks a stated rule, but each could hurt a user.

1. **Should filling a large order be this slow?** With the ticket's formulas in place, an order's first 5,000 lines took 22 s to enter, the next 5,000 took 58 s, and the next 122 s. Entering the same 15,000 lines first and the formulas afterward took 6 s in all. At 100,000 lines, one more took 0.13 s, which puts entering the order of the ticket's case 7 at about two hours. A product with 100,000 lines also slows small orders, to 0.06 s a line. README.md says that a rollup reads all of its records again, but not what that adds up to.
2. **Is about a million values enough for one edit?** An order of 100,000 lines was deleted when each line had 10 values. With 11 it got 413 `over_memory`, so some lines would have to be deleted or moved first, one by one. README.md only says that 10 worked and 24 didn't, which suggests more room than there is. Likewise, formulas were accepted that made 1.1 million values depend on one price, and then changing that price got 413.
3. **Should a viewer's login cancel an editor's work?** An edit that took 13.5 s by itself got 503 "it can't be done now" when a viewer logged in meanwhile, and the login waited 10 s. README.md gives that rule, but the reply doesn't say why, and README.md's own deletion of 13 s is long enough to meet it. A wrong password cancels nothing.
4. **Should an administrator be able to make another?** One did, and the owner then removed the first. The second account still worked, with the password that the removed administrator had chosen. `GET /members` lists it, but doesn't say who made it.
5. **Should one link to a line stop its order's deletion?** This is the open question in NOTES.md. One such link among 100,000 lines got 409 `in_use`, and nothing was deleted. The message names the line and the link, but it takes a search to find the record that's in the way.

## 2027-01-07, at 266fa51
**No bug was found.** I read the code, and tried on the built server what the review above hadn't:

- **Functions.** 6,000 random records, with 14 formulas each, against Python's decimals, dates and text: `*`, `/`, `round`, precedence, adding days and months, `upper`, `lower`, `trim` and `length`. All agreed.
- **Another version's data.** This version read what the first one (364083d) had saved just before a kill, with the same values, sessions and reply to a retry. Going back worked too.
- **No room.** With memory full, and with a file that couldn't grow, writes got 507, and each accepted one was there after a kill. With memory full, logins and deletions still worked, and deleting made room.
- **Readers during writes.** About 26,000 lists, searches and explanations ran during 8,000 moves, and none showed half a move. Sixteen searches of about a minute each delayed no edit by more than 0.05 s.
- **Queued edits.** Thirty edits of 100,000 values each, sent at once, all went through. One whose caller hung up, and one that was running at a shutdown, were saved whole.
- **Defining anew.** Fields, links and types that were deleted and made again, with and without a kill between, brought back no old value or link. Types and fields whose names begin alike were kept apart.
- **Odd requests.** Names, ids and cursors of up to 50,000 bytes, bad escapes, misspelled JSON names, huge exponents, a path of 990 links, and a formula that reads 197 fields directly and through a link. One `Idempotency-Key` was used on two records, and again after a refusal.
- **Accounts.** Names that differ by case, acting on oneself or on the owner, a changed password, and repeated wrong guesses.

### For the owner to decide
None of these breaks a stated rule, but each could hurt a user. The five above are still open.

1. **Should a list refuse what it doesn't understand, as a search does?** `GET /types/line/records?where=n%3D99` gave 200 with lines whose `n` is 1. A `from` that was cut short, or came from a search, gave 200 and the first page again. So a script that mixes up the two routes acts on the wrong records, or on some twice, with no warning.
2. **Are 100,000 writes with an `Idempotency-Key` enough for one member's day?** An editor entered lines with a key for each, and from the 100,001st got 429 `too_many`, with no other explanation. A write without a key still worked. The server library keeps a key for a day. One order of the ticket's size uses them all, and README.md doesn't give this limit.
3. **How should an owner be replaced?** Starting with another `OWNER_NAME` made a second owner, who got 403 on removing or demoting the first. The first can't remove or demote themselves either. So an owner who leaves, or whose password is stolen, can't be shut out by anyone else.
4. **Should an explanation say who cleared a value?** After a line's number was set to null, its explanation had no `entered`, just like one that was never filled in. A cleared discount can blank an order's total, and a viewer can't then tell who did it, or when.
5. **Should long texts count against a deletion?** This adds to question 2 above. An order of 100,000 lines was deleted when each had a text of 3,000 bytes. With texts of 8,000 characters, and four values a line, it got 413 `over_memory`. README.md's Sizes gives a deletion's room only in values.

### What the owner decided
Questions 1 to 4 of this review, and question 3 of the first, were faults, and README.md says what the service does now. The limits that they met stay. The other questions are settled as the service stands, and the first review's question 5 is now rule 13 in NOTES.md.
