# Formula and rollup fields

An HTTP service for linked records whose totals look after themselves. Administrators define record types and formulas, editors change plain values and are told all that changed as a result, and viewers can search the records and ask how any value was reached.

## Running it

    stet build
    OWNER_NAME=owner OWNER_PASSWORD='a long password' tmp/main

It listens on `HOST` and `PORT` (127.0.0.1:8080), and keeps its data in the folder `DATA` (data/). The two `OWNER_` settings make the first account. In another shell:

```sh
get() { python3 -c "import json, sys; print(json.load(sys.stdin)['$1'])"; }
token=$(curl -s 127.0.0.1:8080/login --json '{"name":"owner","password":"a long password"}' | get token)
api() { curl -s -X "$1" "127.0.0.1:8080$2" -H "Authorization: Bearer $token" ${3:+--json} ${3:+"$3"}; echo; }

api POST /types '{"name":"order"}'
api POST /types '{"name":"line"}'
api PUT /types/line/fields/order '{"kind":"link","to":"order"}'
api PUT /types/line/fields/price '{"kind":"number"}'
api PUT /types/order/fields/total '{"kind":"number","formula":"sum(line.order, price)"}'
api PUT /types/line/fields/share '{"kind":"number","formula":"price / order.total"}'

order=$(api POST /types/order/records '{"values":{}}' | get id)
api POST /types/line/records '{"values":{"order":"'$order'","price":"19.99"}}'  # lists what changed
api GET /types/order/records/$order/explain/total
api GET "/types/line/search?linked=order:$order&sum=price"

# This is refused, with "loop":["order.total","line.share","order.total"].
api PUT /types/order/fields/total '{"kind":"number","formula":"sum(line.order, share)"}'
```

### Replacing an owner
1. Restart with a new `OWNER_NAME` and `OWNER_PASSWORD`. That adds another owner, and removes and demotes nobody. The name can't be a member's, or one that has been `OWNER_NAME` before, or else nobody is added.
2. Log in as the new owner, and find the earlier one's id in `GET /members`.
3. Remove them by `DELETE /members/ID`, or demote them by `PUT /members/ID/role`. Until then they can do all that they could before. Starting with their name again doesn't undo it.
4. If their password was stolen, look through `GET /members` for accounts and roles that the thief may have handed out.

An owner gets 403 on a later owner, and on themselves. Owners that were saved before this service ranked them are equals, and a new owner can remove any of them.

## Routes
The roles are viewer, editor and administrator, and each may do all that the earlier ones may. An administrator can't change or remove another administrator, but an owner can. Only a later owner can change or remove an owner.

| Route | Who | What |
|-|-|-|
| `POST /login` | anyone | Takes `name` and `password`, and returns a bearer `token` |
| `POST /logout`, `POST /password` | viewer | The second takes `old_password` and `password` |
| `GET /types`, `GET /types/TYPE` | viewer | Types and their fields |
| `GET /types/TYPE/records`, `GET /types/TYPE/records/ID` | viewer | Records, with plain and computed `values` |
| `GET /types/TYPE/search` | viewer | Finds, sorts and totals records. See Searching |
| `GET /types/TYPE/records/ID/explain/FIELD` | viewer | How the value was reached |
| `POST /types/TYPE/records`, `PATCH /types/TYPE/records/ID` | editor | Takes `values`. Fields that are left out stay as they are, and null clears one, as does empty text in a text field |
| `DELETE /types/TYPE/records/ID` | editor | Refused while another record links to it, unless `?with=` deletes that too. See Deleting |
| `POST /types`, `DELETE /types/TYPE` | administrator | The first takes `name`. A type can't be deleted while it has records or another type uses it |
| `PUT /types/TYPE/fields/FIELD` | administrator | Takes `kind` (`number`, `text`, `date`, `boolean` or `link`), with `to` for a link or `formula` for a computed field. It can replace a formula, and returns how many values `changed` |
| `DELETE /types/TYPE/fields/FIELD` | administrator | Deletes its values too. Refused while a formula reads it |
| `GET /members`, `POST /members`, `PUT /members/ID/role`, `DELETE /members/ID` | administrator | A new member has a `name`, a `password` and a `role` |
| `GET /healthz` | anyone | Whether it's up |

- **Values.** A number is sent back as a string, such as `"19.99"`, and may be sent in as either. A date is `"2027-01-31"`, a link is a record's id, a blank is null, and an error is `{"error":"division_by_zero"}`. The other errors are `number_too_large`, `not_a_whole_number`, `no_such_date` and `text_too_long`.
- **An edit** returns its record's `id`, the `changes` (each with `type`, `id`, `field`, `was` and `now`), and how many values were `recomputed`.
- **An explanation** has `values`: the one you asked about, and then each one behind it. A computed one has its `formula` and `steps`, and a plain one has `entered`, which says who last changed it and when, even if they cleared it. There's no `entered` if it was never filled in, or was cleared before this service kept track of that. After about 2,000 items or 1 MB of text it stops, with `is_complete` false. Then ask about a value that's missing, or pass a value's `next_step` as `?from_step=`.
- **A list** has `items` and `next`, and takes `?limit=` and `?from=NEXT`. A `next` stays good after edits, deletions and restarts. Any other parameter gets 400 `bad_request`, and so does a `from` that's neither empty nor a `next` of that list.
- **A refusal** has an `error` and a `message`. A bad formula also has a `position`, and a loop has `loop`. A list, a search or a deletion names its bad parameter in `field`.
- A write that repeats an `Idempotency-Key` header isn't done twice. A member may use 100,000 keys in a day. After that, a write with a new key gets 429 `too_many` and saves nothing, until some of their keys are a day old. Repeats, and writes with no key, still work.

## Formulas
| | |
|-|-|
| Values | `12.5`, `'text'` or `"text"` (double a quote to include it), `true`, `false` |
| Fields | `price`, or through links, `order.customer.name` |
| Rollups | `sum(line.order, price * quantity)` and `count(line.order)` cover the lines whose `order` is this record. Either may have a filter, as in `sum(order.customer where paid, total)`. Names inside are the linked record's fields |
| Arithmetic | `+ - * /`, `round(n, places)`, `abs(n)`, `min(a, b)`, `max(a, b)` |
| Text | `a & b`, `text(x)`, `upper(t)`, `lower(t)`, `trim(t)`, `length(t)`, `contains(t, part)` |
| Dates | `date(2027, 1, 31)`, `d + days`, `d - days`, `d - e` (in days), `add_months(d, n)`, `year(d)`, `month(d)`, `day(d)` |
| Conditions | `= != < <= > >=`, `and`, `or`, `not`, `if(test, a, b)`, `is_blank(x)`, `coalesce(x, fallback)`, `if_error(x, fallback)` |

Nothing converts by itself, so write `'Total: ' & text(total)`. NOTES.md says how blanks and errors spread.

**A blank isn't zero.** If an order's total is `sum(line.order, price) - discount`, it's blank while the discount is, and that order drops out of any sum of totals unnoticed. Write `sum(line.order, price) - coalesce(discount, 0)`.

## Searching
This finds an order's ten dearest lines among those that cost over 5, and totals all of those:

```sh
curl -sG 127.0.0.1:8080/types/line/search -H "Authorization: Bearer $token" -d linked=order:$order \
  --data-urlencode 'where=price > 5' -d sort=price -d descending=true -d sum=price -d limit=10
```
```json
{"items":[{"id":"…","values":{"order":"…","price":"19.99","share":"1"},"sort_value":"19.99"}],
 "next":null,"count":1,"undecided":0,"sum":"19.99"}
```

| Parameter | All are optional |
|-|-|
| `linked=PATH:ID` | Keeps the records whose link, or path of links such as `order.customer`, leads to that record. An id that no record has matches nothing |
| `where` | A boolean formula, tried on those. They match if it's true. If it's an error they don't, and are counted in `undecided` |
| `sort` | A number, text or date formula, which gives each item its `sort_value`. Values go as `<` orders them, then come blanks, and then errors. Ties go by id. Blanks tie, errors tie, and with no `sort` all records tie |
| `descending` | `true` reverses the values and the ties. Blanks and errors stay last |
| `sum` | A number formula. The reply's `sum` is what a rollup with that `where` would give, so it's an error if any record is undecided |
| `limit`, `from` | As in a list: a page has 50 items unless you ask for 1 to 200, and ends early at about 1 MB |

Each formula is written like a field's on that type. Escape it for the URL, where a bare `+` is a space. `count` (of matches), `undecided` and `sum` cover the whole search, on every page.

Each reply shows the data at one moment. A later page goes on from the place in the order where the last ended, even after an edit, a deletion or a restart. A record whose sort value changes meanwhile may come twice, or not at all. A `from` needs the same type, `sort` and direction. It holds the last sort value, so it can be 13 KB long.

A bad formula gets 400 `bad_formula`, and any other bad or unknown parameter gets 400 `bad_request`.

## Deleting
This deletes an order along with the lines whose `order` it is:

```sh
api DELETE "/types/order/records/$order?with=line.order"
```
```json
{"id":"…","changes":[…],"recomputed":0,"deleted":[{"type":"order","id":"…"},{"type":"line","id":"…"}]}
```

`with` names links to the record's type, each written as in a rollup, with commas between them: `with=line.order,note.order`. It covers the records that link directly to this one by any of them. The reply is an edit's, and its `deleted` has the record that you asked for, and then the rest by type name and id. Without `with`, there's no `deleted`.

If a record that would stay links to any that would go, nothing is deleted, and you get 409 `in_use`. A `with` that's empty, is sent twice, or names anything but links to the type gets 400 `bad_request`.

## Sizes
A number has up to 18 digits before the point and 12 after it. Text has up to 10,000 bytes, and a formula 2,000, with brackets about 70 deep. There may be 200 types, with 200 fields each. A request's URL and headers may take 64 KB together.

An edit is saved in one change with all that follows from it, and other writes wait for it. A rollup that's affected reads all of its records again, which took 0.1 s for 100,000. An edit that changed 100,000 values took about 1 s, and one that changed 900,000 took 9 s. One that needs over 60 s, 1 GiB of memory or 256 MiB of writes is refused whole. So is one that keeps another write, or a login, waiting for 10 s. That one gets 503 with a message that says so, and may be tried again when things are quiet. All the data is held in memory, where a cleared value still takes room, to say who cleared it.

Deleting an order with its 100,000 lines, of four values each, took 5 to 8 s, and the reply was 49 MB. Each field that links to lines adds about 0.2 s. It has an edit's limits: lines of 10 values took 13 s, and lines of 24 were refused for memory.

A search saves nothing and keeps no edit waiting. Like an explanation, it's stopped at 60 s or 1 GiB. Each page goes through all the records that `linked` keeps, and no others. These times are for one page, with 100,000 lines in 20,000 orders of 1,000 customers:

| Search | Time |
|-|-|
| One order's 5 lines or one customer's 100, by `linked`, with their sum | 2 ms |
| All lines | 0.08 s |
| All lines, with `where`, `sort` and `sum` | 0.2 s |
| All lines, sorted by texts of 10,000 bytes | 1 s |
| The ten best customers, by a rollup over all their lines | 0.1 s |

## What's proved, and what isn't
**Proved**
- **No value is stale.** After a write by any route, each computed value is what its formula gives from the values that are stored, which is what a full recalculation would give. That covers edits, moves, deletions and new formulas.
- **An edit lists exactly what changed:** each value that's different, once, with what it was and is. It sets the plain values that it was given, and no others. It never sets or clears a computed value directly.
- An edit saves who made it, and when, with each plain value that it changes, even to a blank. Every other plain value keeps who last changed it. That it's given the right member and time, that an explanation shows them, and that deletions and new formulas leave them alone, are only tested.
- **A deletion removes just the records that were asked for:** the record, and those that link directly to it by a link in `with`. Every other record keeps its plain values. `deleted` names each record that went, once, and no other, in the order under Deleting.
- A deletion is only refused as `in_use` if a record that would stay links to one that would go. That no link is left leading to a deleted record isn't proved, but is checked on every write.
- Defining a field or a formula, or adding or deleting a type, changes no value that an editor entered. Deleting a field changes only its own.
- **No route saves a formula that depends on itself,** by any field that it names.
- An edit to an existing record, with values of the right kinds, is refused if it sets a computed field or links to a record that doesn't exist. Otherwise it's accepted, though the limits under Sizes and the checks below may still stop it from being saved.
- A formula's `+` and `-` on numbers give the exact answer if that fits, and `number_too_large` if it doesn't. So do `sum` and `count`, over just the records that link here and pass the filter. If any of those records gives an error, so does the rollup: that of the record with the lowest id.
- A formula's `/` on two numbers gives `division_by_zero` just when the divisor is zero.
- A formula's `*` and `/` on two numbers give an error, or a number that's as near to the exact answer as 12 places allow. A product that fits is always given. That a quotient which fits is always given, and which way a tie goes, are only tested.
- **A search finds just what matches, in order.** From any place in the order, it finds the next records that `linked` keeps and `where` is true of, each once, and skips none. The order is the one under Searching.
- A search's `count`, `undecided` and `sum` are exact, and cover the whole search, wherever the page begins. The sum treats errors as a rollup does, and is never a number if a record is undecided.
- A page that begins where the last one ended skips no match and repeats none, if the data is the same. That `next` and `from` lead to that place, and paging while records are edited, are only tested.
- No route lets someone below an administrator change a type or a field, or a viewer change a record or a value. Who may add members, remove them or give them roles, which owner may shut out which, and that a stranger can't read records, are only tested.

**Where the proofs stop**
- Reading a request and writing its reply are only tested. That includes an edit's values, a formula's text, `with`, a search's parameters, and the JSON of records, `changes` and `deleted`.
- Comparisons, text, dates, functions such as `round`, and what arithmetic does with a blank or an error are only tested. A mistake there would give values that are wrong, though not stale, and wrong matches in a search. src/meaning.stet says what the proofs take a formula to mean.
- The order of recalculation comes from a library, and is checked on every call. The proofs about stale values and loops rest on that check. Each loop that's shown is checked too, against the inputs that were saved with its formulas.
- The proofs don't rule out a panic. A request that panics gets a 500, and saves nothing.
- They show that a new store starts out right, and that each write keeps it so. Nothing rechecks old values at startup, so a version that changes what a formula means has to recalculate them. Putting a formula again recalculates it in every record.
- They trust the server library's sign-in and store.

**Checked on every write,** which saves nothing if one fails: a value is of its field's kind, a link leads to a record, a formula's fields exist, a field keeps its kind and stays plain or computed, and nobody types over a computed value or clears one.

**Only tested**
- That an edit recomputes only as many values as depend on it, that a formula with no loop or mistake is accepted, and that an accepted one never meets a value of the wrong kind. Random edits, moves, deletions and formulas are compared with a separate, slow model, which also checks the values, who last changed them, the changes and the loops. It draws every kind of field, function and rollup, with two links from each type to each type.
- That an explanation's steps are the model's and end in the stored value, and that it lists just the values that were read. A formula that's only a constant has no steps.
- That an explanation stays within its size, and that its first page only works with the values that it shows. A later page also works out the steps that it skips.
- That a search's page is cut to size, and that a record which keeps matching and keeps its sort value comes exactly once over a whole run of pages. Random searches are compared with the model, with edits between their pages. A search's times, and that it keeps no edit waiting, were only measured by hand.
- That a list goes on from its `next`, and refuses any other `from` and any parameter that it doesn't have.
- The parser, the type checker, each function, and reading and writing numbers as text. Every operation is compared with the model on ordinary, extreme, blank and error values.
- Crashes, disk faults, retries and editors who work at once, in simulation, and on the built server, editing and deleting an order of 100,000 lines, an edit that keeps a login waiting, and a member who uses up their keys.
