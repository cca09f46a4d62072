# Formula and rollup fields

This is an HTTP service for linked records whose totals look after themselves, such as an order's total or a customer's lifetime spending. An administrator defines the record types and writes their formulas. An editor changes plain values, and is told everything that changed as a result. A viewer can search the records, and ask how any value was reached.

## A first run
Build the service and start it. The two `OWNER_` settings make its first account.

    stet build
    OWNER_NAME=owner OWNER_PASSWORD='a long password' tmp/main

It listens on 127.0.0.1:8080, and keeps its data in the folder data/. You can change those with `HOST`, `PORT` and `DATA`.

In another shell, log in, and define an order whose total is the sum of its lines' prices. You'll need python3, and curl 7.82 or later.

```sh
get() { python3 -c "import json, sys; print(json.load(sys.stdin)['$1'])"; }
token=$(curl -s 127.0.0.1:8080/login --json '{"name":"owner","password":"a long password"}' | get token)
api() { curl -s -X "$1" "127.0.0.1:8080$2" -H "Authorization: Bearer $token" ${3:+--json} ${3:+"$3"}; echo; }

api POST /types '{"name":"order"}'
api POST /types '{"name":"line"}'
api PUT /types/line/fields/order '{"kind":"link","to":"order"}'
api PUT /types/line/fields/price '{"kind":"number"}'
api PUT /types/order/fields/total '{"kind":"number","formula":"sum(line.order, price)"}'
api PUT /types/line/fields/share '{"kind":"number","formula":"price / order.total"}'
```

Now add an order with one line, and change that line's price.

```sh
order=$(api POST /types/order/records '{"values":{}}' | get id)
line=$(api POST /types/line/records '{"values":{"order":"'$order'","price":"15"}}' | get id)
api PATCH /types/line/records/$line '{"values":{"price":"19.99"}}'
```

The reply lists the price, and the total that followed it. The line's share was recomputed too, but it's still 1, so it isn't listed.

```json
{"id":"…","changes":[{"type":"line","id":"…","field":"price","was":"15","now":"19.99"},
 {"type":"order","id":"…","field":"total","was":"15","now":"19.99"}],"recomputed":2}
```

You can ask how the total was reached. The reply shows each step of its formula, and who entered the price.

```sh
api GET /types/order/records/$order/explain/total
```

A formula that would depend on itself is refused. This one gets `"loop":["order.total","line.share","order.total"]`.

```sh
api PUT /types/order/fields/total '{"kind":"number","formula":"sum(line.order, share)"}'
```

## Formulas
A formula is made of these parts.

| Part | How it's written |
|-|-|
| Values | `12.5`, `'text'` or `"text"` (double a quote to include it), `true`, `false` |
| Fields | `price`, or through links, `order.customer.name` |
| Rollups | `sum(line.order, price * quantity)` and `count(line.order)` cover the lines whose `order` is this record. Either may have a filter, as in `sum(order.customer where paid, total)`. Names inside are the linked record's fields. |
| Arithmetic | `+ - * /`, `round(n, places)`, `abs(n)`, `min(a, b)`, `max(a, b)` |
| Text | `a & b`, `text(x)`, `upper(t)`, `lower(t)`, `trim(t)`, `length(t)`, `contains(t, part)` |
| Dates | `date(2027, 1, 31)`, `d + days`, `d - days`, `d - e` (in days), `add_months(d, n)`, `year(d)`, `month(d)`, `day(d)` |
| Conditions | `= != < <= > >=`, `and`, `or`, `not`, `if(test, a, b)`, `is_blank(x)`, `coalesce(x, fallback)`, `if_error(x, fallback)` |

Nothing converts by itself, so write `'Total: ' & text(total)`. NOTES.md says how blanks and errors spread.

**A blank isn't zero.** If an order's total is `sum(line.order, price) - discount`, it's blank while the discount is. `sum` skips blanks, so that order drops out of any sum of totals unnoticed. Write `sum(line.order, price) - coalesce(discount, 0)`.

## Routes
The roles are viewer, editor and administrator, and each may do all that the earlier ones may.

| Route | Who | What it does |
|-|-|-|
| `GET /types`, `GET /types/TYPE` | viewer | These show the types and their fields. |
| `GET /types/TYPE/records`, `GET /types/TYPE/records/ID` | viewer | These show records, with their plain and computed `values`. |
| `GET /types/TYPE/search` | viewer | This finds, sorts and totals records, as Searching describes. |
| `GET /types/TYPE/records/ID/explain/FIELD` | viewer | This says how a value was reached. |
| `POST /types/TYPE/records`, `PATCH /types/TYPE/records/ID` | editor | These take `values`. A field that's left out stays as it is. Null clears one, and so does empty text in a text field. |
| `DELETE /types/TYPE/records/ID` | editor | This is refused while another record links to the record, unless `?with=` deletes that one too, as Deleting describes. |
| `POST /types`, `DELETE /types/TYPE` | administrator | The first takes a `name`. A type can't be deleted while it has records or another type uses it. |
| `PUT /types/TYPE/fields/FIELD` | administrator | This takes a `kind` (`number`, `text`, `date`, `boolean` or `link`), with `to` for a link or `formula` for a computed field. It can replace a formula, and it returns how many values `changed`. |
| `DELETE /types/TYPE/fields/FIELD` | administrator | This deletes the field's values too. It's refused while a formula reads the field. |
| `POST /login` | anyone | This takes a `name` and a `password`, and returns a bearer `token`. |
| `POST /logout`, `POST /password` | viewer | The second takes `old_password` and `password`. |
| `GET /members`, `POST /members`, `PUT /members/ID/role`, `DELETE /members/ID` | administrator | These manage the members. A new one has a `name`, a `password` and a `role`. |
| `GET /healthz` | anyone | This says whether the service is up. |

- **A value** that's a number is sent back as a string, such as `"19.99"`, and may be sent in as a string or a number. A date is `"2027-01-31"`, a link is a record's id, a blank is null, and an error is `{"error":"division_by_zero"}`. The other errors are `number_too_large`, `not_a_whole_number`, `no_such_date` and `text_too_long`.
- **An edit** returns its record's `id`, the `changes` (each with `type`, `id`, `field`, `was` and `now`), and how many values were `recomputed`.
- **An explanation** has `values`: the one you asked about, and then each one behind it. A computed one has its `formula` and `steps`, and a plain one has `entered`, which says who last changed it and when, even if they cleared it. There's no `entered` if it was never filled in, or was cleared before this service kept track of that. After about 2,000 items or 1 MB of text it stops, with `is_complete` false. Then ask about a value that's missing, or pass a value's `next_step` as `?from_step=`. An explanation ignores any parameter that it doesn't know, so a misspelled `from_step` gives the first page again.
- **A list** has `items` and `next`, and takes `?limit=` and `?from=NEXT`. A `next` stays good after edits, deletions and restarts. Any other parameter gets 400 `bad_request`, and so does a `from` that's neither empty nor a `next` of that list.
- **A refusal** has an `error` and a `message`, though some, such as 403 `outranked`, have only their code as the message. A bad formula also has a `position`, and a loop has `loop`. A list, a search or a deletion names its bad parameter in `field`.
- **A write** that repeats an `Idempotency-Key` header isn't done twice. A member may use 100,000 keys in a day. After that, a write with a new key gets 429 `too_many`, with a message that gives the limit, and saves nothing until some of their keys are a day old. Repeats, and writes with no key, still work.

## Searching
This finds an order's ten dearest lines among those that cost over 5, and totals all that cost over 5:

```sh
curl -sG 127.0.0.1:8080/types/line/search -H "Authorization: Bearer $token" -d linked=order:$order \
  --data-urlencode 'where=price > 5' -d sort=price -d descending=true -d sum=price -d limit=10
```
```json
{"items":[{"id":"…","values":{"order":"…","price":"19.99","share":"1"},"sort_value":"19.99"}],
 "next":null,"count":1,"undecided":0,"sum":"19.99"}
```

Every parameter is optional.

| Parameter | What it does |
|-|-|
| `linked=PATH:ID` | This keeps the records whose link, or path of links such as `order.customer`, leads to that record. An id that no record has matches nothing. |
| `where` | This is a boolean formula, which is tried on those records. They match if it's true. If it's an error they don't, and are counted in `undecided`. |
| `sort` | This is a number, text or date formula, which gives each item its `sort_value`. Values go as `<` orders them, then come blanks, and then errors. Ties go by id. Blanks tie, errors tie, and with no `sort` all records tie. |
| `descending` | `true` reverses the values and the ties. Blanks and errors stay last. |
| `sum` | This is a number formula. The reply's `sum` is what a rollup with that `where` would give, so it's an error if any record is undecided. |
| `limit`, `from` | These work as in a list. A page has 50 items unless you ask for 1 to 200, and ends early at about 1 MB. |

Each formula is written like a field's on that type. Escape it for the URL, where a bare `+` is a space. `count` (of matches), `undecided` and `sum` cover the whole search, on every page.

Each reply shows the data at one moment. A later page goes on from the place in the order where the last ended, even after an edit, a deletion or a restart. A record whose sort value changes meanwhile may come twice, or not at all. A `from` needs the same type, `sort` and direction. It holds the last sort value, so it can be 13 KB long.

A bad formula gets 400 `bad_formula`, and any other bad or unknown parameter gets 400 `bad_request`.

## Deleting
This deletes an order along with the lines whose `order` it is:

```sh
api DELETE "/types/order/records/$order?with=line.order"
```
```json
{"id":"…","changes":[…],"recomputed":0,"deleted":[{"type":"order","id":"…"},{"type":"line","id":"…"}]}
```

`with` names links to the record's type, each written as in a rollup, with commas between them: `with=line.order,note.order`. It covers the records that link directly to this one by any of them. The reply is an edit's, and its `deleted` has the record that you asked for, and then the rest by type name and id. Without `with`, there's no `deleted`.

If a record that would stay links to any that would go, nothing is deleted, and you get 409 `in_use`. A `with` that's empty, is sent twice, or names anything but links to the type gets 400 `bad_request`.

## Members and owners
Nobody signs up by themselves, since every member may read every record. An administrator adds each member, but can't change or remove another administrator. An owner can, and an owner is an account that `OWNER_NAME` named at a start. Only a later owner can change or remove an owner, so an owner gets 403 on a later one, and on themselves.

To replace an owner, take these steps.
1. Restart with a new `OWNER_NAME` and `OWNER_PASSWORD`. That adds another owner, and removes and demotes nobody. The name can't be a member's, or one that has been `OWNER_NAME` before, or else nobody is added.
2. Log in as the new owner, and find the earlier one's id in `GET /members`.
3. Remove them by `DELETE /members/ID`, or demote them by `PUT /members/ID/role`. Until then they can do all that they could before. Starting with their name again doesn't undo it.
4. If their password was stolen, look through `GET /members` for accounts and roles that the thief may have handed out.

Owners that were saved before this service ranked them are equals, and a new owner can remove any of them. **Take care if you go back to an old build:** one from before owners were ranked can't list the members once a second owner has been added.

## Sizes
A number has up to 18 digits before the point and 12 after it. A text has up to 10,000 bytes. A formula has up to 2,000, and its brackets may be about 70 deep. There may be 200 types, with 200 fields each. A request's URL and headers may take 64 KB together. All the data is held in memory, where a cleared value still takes room, to say who cleared it.

**One edit has room for about a million values.** An edit or a deletion is saved in one change with all that follows from it. One that needs over 1 GiB of memory, 256 MiB of writes or 60 s is refused whole.
- A price that 1.0 million values depended on was changed, and one that 1.1 million depended on got 413.
- An order of 100,000 lines was deleted when each line had 10 values. It got 413 when each had 11, or had a text of 8,000 characters.

**Other writes wait for an edit.** If it keeps another write, or a login, waiting for 10 s, it's refused whole too. It gets 503 with a message that says so, and may be tried again when things are quiet.
- An edit that changed 100,000 values took about 1 s, and one that changed 900,000 took 9 s.
- Deleting an order with its 100,000 lines, of four values each, took 5 to 8 s, and the reply was 49 MB. With 10 values each, it took 13 s. Each field that links to lines adds about 0.2 s.

**A large order is slow to fill.** A rollup that's affected reads all of its records again, which took 0.1 s for 100,000. So with its formulas in place, an order's first 5,000 lines took 26 s to enter, the next 5,000 took 79 s, and the next 130 s. If you can, enter the lines first and define the rollups afterward.

**A search keeps no edit waiting,** since it saves nothing. Like an explanation, it's stopped at 60 s or 1 GiB. Each page goes through all the records that `linked` keeps, and no others. These times are for one page, with 100,000 lines in 20,000 orders of 1,000 customers:

| Search | Time |
|-|-|
| One order's 5 lines or one customer's 100, by `linked`, with their sum | 2 ms |
| All lines | 0.08 s |
| All lines, with `where`, `sort` and `sum` | 0.2 s |
| All lines, sorted by texts of 10,000 bytes | 1 s |
| The ten best customers, by a rollup over all their lines | 0.1 s |

## What's proved, and what isn't
### Proved
- **No value is stale.** After a write by any route, each computed value is what its formula gives from the values that are stored, which is what a full recalculation would give. That covers edits, moves, deletions and new formulas.
- **An edit lists exactly what changed.** It lists each value that's different, once, with what it was and is. It sets the plain values that it was given, and no others. It never sets or clears a computed value directly.
- An edit marks each plain value that it changes, even to a blank, with the member and the time that it was given. Every other plain value keeps the mark that it had.
- An edit to an existing record, with values of the right kinds, is turned down just if it sets a computed field or links to a record that doesn't exist.
- **A deletion removes just the records that were asked for.** Those are the record, and the ones that link directly to it by a link in `with`. Every other record keeps its plain values. `deleted` names each record that went, once, and no other, in the order under Deleting.
- A deletion is only refused as `in_use` if a record that would stay links to one that would go.
- Defining a field or a formula, or adding or deleting a type, changes no value that an editor entered. Deleting a field changes only its own.
- **No route saves a formula that depends on itself,** by any field that it names.
- A formula's `+` and `-` on numbers give the exact answer if that fits, and `number_too_large` if it doesn't. So do `sum` and `count`, over just the records that link here and pass the filter. If any of those records gives an error, the rollup gives that of the one with the lowest id.
- A formula's `/` on two numbers gives `division_by_zero` just when the divisor is zero.
- A formula's `*` and `/` on two numbers give an error, or a number that's as near to the exact answer as 12 places allow. A product that fits is always given.
- **A search finds just what matches, in order.** From any place in the order, it finds the next records that `linked` keeps and `where` is true of, each once, and skips none. The order is the one under Searching.
- A search's `count`, `undecided` and `sum` are exact, and cover the whole search, wherever the page begins. The sum treats errors as a rollup does, and is never a number if a record is undecided.
- A search's page that begins where the last one ended skips no match and repeats none, if the data is the same.
- No route lets someone below an administrator change a type or a field, or a viewer change a record or a value.

### Where the proofs stop
- They cover the work between reading a request and writing its reply. An edit that they let through may still be stopped by the limits under Sizes, or by the checks below.
- src/meaning.stet says what they take a formula to mean. It takes comparisons, text, dates and functions as the code has them, so a mistake there would give values that are wrong, though not stale, and wrong matches in a search.
- The order of recalculation comes from a library, and is checked on every call. The proofs about stale values and loops rest on that check. Each loop that's shown is checked too, against the inputs that were saved with its formulas.
- The proofs don't rule out a panic. A request that panics gets a 500, and saves nothing.
- They show that a new store starts out right, and that each write keeps it so. Nothing rechecks old values at startup, so a version that changes what a formula means has to recalculate them. Putting a formula again recalculates it in every record.
- They trust the server library's sign-in and store.

### Checked on every write
These aren't proved, but a write that fails one of them saves nothing.
- A value is of its field's kind, and a link leads to a record, even after a deletion.
- A formula's fields exist, and a field keeps its kind and stays plain or computed.
- Nobody types over a computed value or clears one.

### Only tested
- **Requests and replies.** Tests cover reading an edit's values, a formula's text, `with` and a search's parameters, and writing the JSON of records, `changes` and `deleted`.
- **Recalculation.** Tests show that an edit recomputes only as many values as depend on it, that a formula with no loop or mistake is accepted, and that an accepted one never meets a value of the wrong kind. Random edits, moves, deletions and formulas are compared with a separate, slow model, which also checks the values, who last changed them, the changes and the loops. It draws every kind of field, function and rollup, with two links from each type to each type.
- **Formulas.** Tests cover the parser, the type checker, comparisons, text, dates, functions such as `round`, what arithmetic does with a blank or an error, and reading and writing numbers as text. They show that a quotient which fits is always given, and which way a tie is rounded. Every operation is compared with the model on ordinary, extreme, blank and error values.
- **Who changed a value.** Tests show that an edit is given the right member and time, that an explanation shows them, and that deletions and new formulas leave them alone.
- **Explanations.** Tests show that an explanation's steps are the model's and end in the stored value, and that it lists just the values that were read. A formula that's only a constant has no steps. They also show that an explanation stays within its size, and that its first page only works with the values that it shows. A later page also works out the steps that it skips.
- **Paging.** Tests show that a list or a search goes on from its `next`, and refuses any other `from` and any parameter that it doesn't have. They show that a search's page is cut to size, and that a record which keeps matching and keeps its sort value comes exactly once over a whole run of pages. Random searches are compared with the model, with edits between their pages.
- **Access.** Tests cover who may add members, remove them or give them roles, which owner may shut out which, and that a stranger can't read records.
- **Failures and load.** Simulations try crashes, disk faults, retries and editors who work at once. Scripts run the built server to edit and delete an order of 100,000 lines, to keep a login waiting on an edit, and to use up a member's keys.

The times under Sizes, the room in one edit, and that a search keeps no edit waiting were only measured by hand.
