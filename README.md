# Classroom Glaze Rations

This is an HTTP service for one ceramics classroom, where clay is plentiful and colorants come in small
jars. A student orders a batch of glaze from a recipe. The service works out the weight of each raw
ingredient, charges the costly ones to the student's share of the term's jars, and returns a weighing
sheet. If the student can't afford the batch, it offers the largest one that they can.

## Ordering a batch

Build the service and start it. The first start creates the teacher's account.

    stet build
    TEACHER_NAME=teacher TEACHER_PASSWORD='a long password' tmp/main

Run the rest in another shell, with curl 7.82 or later and Python 3. First the teacher logs in, and a
student named Ann makes an account.

```sh
api() { curl -s -X "$2" "127.0.0.1:8080$3" -H "Authorization: Bearer $1" --json "${4-}"; echo; }
field() { python3 -c "import json, sys; print(json.load(sys.stdin)['$1'])"; }

teacher=$(curl -s 127.0.0.1:8080/login --json '{"name": "teacher", "password": "a long password"}' | field token)
ann=$(curl -s 127.0.0.1:8080/join --json '{"name": "ann", "password": "another long one"}' | field token)
```

The teacher starts a term and enrolls Ann. All weights are in grams. This scale shows steps of 0.1 g,
and can't weigh less than 0.5 g. Each jar is divided equally among the term's seats, so Ann's **share**
is 10 g of cobalt. What's `plentiful` isn't rationed.

```sh
api $teacher POST /terms '{"name": "Spring", "scale": {"step": 0.1, "minimum": 0.5},
  "supply": {"seats": 20, "jars": {"cobalt": 200}, "plentiful": ["frit", "kaolin"]}}'
api $teacher PUT /students/ann
```

Ann saves a recipe, and orders 250 g of it.

```sh
blue=$(api $ann POST /recipes '{"name": "Blue", "lines": [
  {"of": {"ingredient": "frit"}, "parts": 83},
  {"of": {"ingredient": "kaolin"}, "parts": 15},
  {"of": {"ingredient": "cobalt"}, "parts": 2}]}' | field id)
batch=$(api $ann POST /batches '{"recipe": "'$blue'", "grams": 250}')
echo "$batch"
```

She gets her weighing sheet, and is charged 5 g of cobalt. The replies here are spaced out for reading.

```json
{"id": "…", "student": "ann", "title": "Blue", "placed_at": "…", "grams": 250.000,
 "sheets": [[{"material": {"ingredient": "cobalt"}, "grams": 5.000},
             {"material": {"ingredient": "kaolin"}, "grams": 37.500},
             {"material": {"ingredient": "frit"}, "grams": 207.500}]],
 "charges": {"cobalt": 5.000}}
```

Then she asks for 500 g more.

```sh
api $ann POST /batches '{"recipe": "'$blue'", "grams": 500}'
```

That needs 10 g of cobalt, and she has 5 g left. She pays nothing, and is offered 252.4 g instead. She
could take it by ordering that weight.

```json
{"error": "unaffordable", "message": "There isn't enough left for this much.",
 "shortages": [{"material": {"ingredient": "cobalt"}, "limit": "share", "needed": 10.000, "available": 5.000}],
 "largest_affordable": {
   "grams": 252.400,
   "sheets": [[{"material": {"ingredient": "cobalt"}, "grams": 5.000},
               {"material": {"ingredient": "kaolin"}, "grams": 37.900},
               {"material": {"ingredient": "frit"}, "grams": 209.500}]],
   "charges": {"cobalt": 5.000}}}
```

The examples below go on from here, in the same shell.

## Rows of test tiles

A row blends one recipe into another in equal steps. Each tile has its own cup, with its own sheet.
These three tiles of 100 g cost Ann 3 g of cobalt.

```sh
clear=$(api $ann POST /recipes '{"name": "Clear", "lines": [
  {"of": {"ingredient": "frit"}, "parts": 85}, {"of": {"ingredient": "kaolin"}, "parts": 15}]}' | field id)
api $ann POST /tile-rows '{"from": "'$clear'", "to": "'$blue'", "tiles": 3, "grams": 100}'
```

Each of those cups is weighed from scratch, so it has to be large enough for the scale to weigh its
cobalt. A **poured** row can be much smaller. Ann mixes each of the two recipes once, in a bucket, and
pours the tiles from those. Five tiles from scratch would need 100 g each, and 5 g of cobalt. Poured,
they can be 20 g each and cost 1.2 g, even with 10 g extra in each bucket.

```sh
api $ann POST /tile-rows '{"from": "'$clear'", "to": "'$blue'", "tiles": 5, "grams": 20,
  "poured": true, "extra": 10}'
```

A poured row has `buckets` wherever it has `sheets`. Ann mixes each bucket, and then pours the tiles
in order, as 20, 15 + 5, 10 + 10, 5 + 15 and 20 g:

```
"sheets": [
  [{"material": {"bucket": "from"}, "grams": 20}],
  [{"material": {"bucket": "from"}, "grams": 15}, {"material": {"bucket": "to"}, "grams": 5}],
  …
],
"buckets": {
  "from": {"grams": 60, "sheet": [{"material": {"ingredient": "kaolin"}, "grams": 9}, …]},
  "to": {"grams": 60, "sheet": [{"material": {"ingredient": "cobalt"}, "grams": 1.2}, …]}
}
```

Rounding can give different tiles the same glaze. So a row that isn't poured has `same_tiles` wherever
it has `sheets`, if any of its tiles have the same weight of every material. They count from 1. Eleven
tiles of 50 g from 1% to 1.5% cobalt come to only four glazes:

```
"same_tiles": [[1, 2], [3, 4, 5, 6], [7, 8, 9, 10]]
```

Such a row is still approved and charged. If a preview shows this, try the row with `"poured": true`,
which can make much finer steps between two recipes.

## Leftovers

A student can offer what's left in a cup or a bucket to the class shelf. Once the teacher accepts it,
its maker is credited for what's in it, and whoever uses it next is charged for what they take.

A credit renews the student's share, but it puts nothing back in the jar. Three words explain how
the service keeps that from costing a classmate their share:

- Colorant is **fresh** if it's weighed out of its jar, and doesn't come in a leftover.
- The part of a share that hasn't been ordered yet is **held** in the jar for that seat. It's the share
  less all that the student's orders took this term, fresh or in leftovers, and it's never below zero.
  A credit doesn't add to it. A free seat has a whole share held.
- Whatever a jar has beyond all that's held in it is **spare**. Some becomes spare when a student
  spends what was held for them on a leftover.

An order may take no more fresh colorant than is held for its student, plus the spare.

Ann has ordered 9.2 g of cobalt so far. She gives 100 g of her batch to the shelf, and gets 2 g back.

```sh
order=$(echo "$batch" | field id)
offer=$(api $ann POST /offers '{"order": "'$order'", "grams": 100}' | field id)
leftover=$(api $teacher POST /offers/$offer/accept | field id)
api $ann GET /allowance
```

She has 2.8 g left. Only 0.8 g is held for her and nothing is spare, so for now she can spend the rest
only on leftovers.

```json
{"name": "ann", "is_enrolled": true,
 "allowance": {"cobalt": {"share": 10.000, "used": 7.200, "left": 2.800, "fresh": 0.800}}}
```

To use a leftover, put it in a recipe. A recipe can include other recipes too. A preview shows what an
order would get, and charges nothing.

```sh
pale=$(api $ann POST /recipes '{"name": "Pale", "lines": [
  {"of": {"leftover": "'$leftover'"}, "parts": 1}, {"of": {"recipe": "'$clear'"}, "parts": 1}]}' | field id)
api $ann POST /batches/preview '{"recipe": "'$pale'", "grams": 100}'
```

A sheet names a leftover by its id. So an order, a preview or a `largest_affordable` whose sheets or
buckets call for any also has `leftovers`, with what the shelf showed for each:

```
"leftovers": {"0668a13e…": {"title": "Blue", "shelved_at": "2027-03-01T09:00:00.176Z"}}
```

An order keeps these for good, even once the leftover has left the shelf. Orders that were saved
before this field was added go without it.

## Canceling an order

The teacher can cancel an order that was never mixed. Here Ann types 35 g for 25 g. Canceling it gives
her, and the jar, 0.7 g of cobalt back.

```sh
mistake=$(api $ann POST /batches '{"recipe": "'$blue'", "grams": 35}' | field id)
api $teacher POST /orders/$mistake/cancel
```

The order stays in the lists as a record, and is shown from then on with `canceled`:

```
{"id": …, "grams": 35, "sheets": […], "charges": {"cobalt": 0.7}, "canceled": true}
```

A cancellation gets 409 `cannot_cancel` if the order is already canceled, is from an earlier term,
calls for a leftover, or has ever given glaze to the shelf, even if that was thrown out since. The
`message` says which.

## Running the service

The service listens on `HOST` and `PORT` (127.0.0.1:8080), and keeps its data in `DATA` (data/). If it's
reached by a name, list that in `HOSTS`.

Orders are kept in memory for good, so new ones get 507 once memory runs short, which is at three
quarters of `STET_MEMORY` or of the machine's. `GET /healthz` only says that the service is up. It
doesn't check that anything can be saved.

### If the teacher's password leaks

An ordinary start never changes a password. Stop the service, and start it once like this:

    RESET_TEACHER=1 TEACHER_NAME=teacher TEACHER_PASSWORD='a new long password' tmp/main

Before it serves anyone, it gives that teacher the new password, and ends all their sessions. If no
teacher has that name, or the password is missing or unacceptable, it says why and doesn't start.
Leave `RESET_TEACHER` out afterward, or each start will log the teacher out again.

No other account changes, and nothing in the books. So if whoever had the old password may have
replaced a student's, replace that one too.

## Routes

Weights are grams, to three decimal places. "Class" is the teacher and this term's students.

| Route | Who | What it does |
|-|-|-|
| `POST /join`, `/login`, `/logout` | anyone | An account opens nothing until it's enrolled |
| `POST /terms` | teacher | Starts a term, with full jars and nobody enrolled |
| `PUT /term` | teacher | Revises the current term, with the same body |
| `GET /term` | class | The scale, the shares, and what's left in the jars |
| `PUT`, `DELETE /students/:name` | teacher | Enrolls or withdraws a student |
| `PUT /students/:name/password` | teacher | Replaces a forgotten `password` |
| `GET /students` | teacher | Everyone's allowance |
| `GET /allowance` | student | Their own: each jar's `share`, what's `used` and `left`, and the most that they can weigh out `fresh` |
| `POST /recipes` | class | Each line is `of` an `ingredient`, a `recipe` or a `leftover`. Parts needn't add up to 100 |
| `GET /recipes`, `/recipes/:id` | class | Recipes, as written and expanded |
| `DELETE /recipes/:id` | author, teacher | Recipes that include it still work |
| `POST /batches`, `/tile-rows` | student | Charges an order, and returns a sheet for each cup. A row's `grams` is for each tile. One that's `poured` may have `extra` in each bucket |
| `POST /batches/preview`, `/tile-rows/preview` | student | The same sheets or refusal, with no charge |
| `GET /orders`, `/orders/:id` | owner, teacher | Past orders and their sheets |
| `POST /orders/:id/cancel` | teacher | Refunds an order to its student and the supply, and drops its waiting offers. It can't be undone |
| `POST /offers` | owner, teacher | Offers `grams` of an `order` to the shelf. A row needs its `cup`, counted from 1, or a poured row's `bucket` |
| `GET /offers`, `DELETE /offers/:id` | owner, teacher | Lists waiting offers, or drops one |
| `POST /offers/:id/accept` | teacher | Shelves the leftover, and credits its maker |
| `GET /shelf` | class | Leftovers, and what's in them |
| `DELETE /shelf/:id` | teacher | Throws one out |

A list has `items` and `next`, and takes `?limit=` and `?from=NEXT`. Send an `Idempotency-Key` header
with an order, and a retry within a day won't be charged again. It gets the same order, or 409
`order_canceled` if that has since been canceled.

A route that changes something answers 400, and changes nothing, if it's sent any query parameter, or
a body when it takes none. `{}` counts as no body. Joining, and logging in and out, ignore them.

An error has an `error` code and a `message`, and these two say more:

- 409 `unaffordable` has the `shortages`, each of a `share`, a `jar`, the `shelf`, or what's `held`
  for the student plus the spare. It also has the `largest_affordable` order with its sheets. That's
  null if no size is both affordable and weighable. Order that weight to take it.
- 422 `too_little_to_weigh` has the `materials` at fault, and the `smallest_weighable` order. A pour is
  named by its bucket. A row that isn't poured also has `smallest_poured`, which is the smallest that
  it could be if it were poured with no extra. Each is null if no size would do.

The sizes that a poured row is offered keep its `tiles` and `extra`. It gets 422 `too_heavy` if a
bucket would be over 1,000,000 g.

## What's proved, and what's only tested

`stet prove --thorough` checks the proofs, and `stet test --thorough --scripts` runs the tests.

**Proved of the arithmetic.** Any answer that it gives follows the rules below. NOTES.md explains
the rounding.

Sheets:
- A recipe expands to exactly the proportions of its lines, with each material once. Each tile that's
  weighed from scratch is exactly its step between the two recipes. Both rely on the library's `gcd`,
  whose answer is checked on every call.
- Every sheet that's approved or suggested adds up to its cup's or its bucket's weight. Each line is a
  whole number of the scale's steps, and none is under its minimum.
- A sheet for mixing has the recipe's materials, smallest first. The first line is within half a step
  of its exact weight, the second within one step, and so on, by half a step more for each line.
- Each pour is within half a step of its exact part of the tile. A bucket has the sheet of a batch of
  its weight, and the pours leave exactly the extra in it.
- A scoop from a cup or a leftover weighs what was asked for, and makes or loses nothing. Each
  ingredient in it is in proportion, to within half a milligram times the number of ingredients.
- A larger order never needs less of any material, and a larger scoop never has less of anything.

An order gets the first of these answers that fits:
- It's too heavy if a poured row's bucket would be over 1,000,000 g.
- It's too little if a material or a pour, before rounding, is under the scale's minimum. The
  size that's suggested is the smallest that can be weighed, and isn't too heavy.
- It's approved if the student's share, the jars and the shelf cover it, and all that it weighs
  out of a jar is held for that student or spare. It can't use a leftover that has an ingredient that
  the term doesn't list.
- Otherwise it's unaffordable, and the size that's suggested is the largest that would be approved.
  None is suggested only if no size would be.

Shares and charges:
- A jar covers all of its shares, and they couldn't be a milligram larger.
- An order takes nothing from a jar that's held for a classmate. Canceling one puts back at least as
  much as is then held again for its student.
- An allowance's `fresh` is exactly the most that the student could weigh out of that jar.
- A student is charged what their sheets call for, counting what's inside any leftovers. A poured row
  is charged for its buckets, and not again for its pours. The order's `charges` show the rationed part.
- That charge is just what leaves the supply and the shelf, and just what the order's cups and buckets
  hold between them, to the milligram of each ingredient.
- Each cup is recorded at its sheet's weight, and each bucket at the weight that wasn't poured. A cup
  that's weighed from scratch is recorded as holding its sheet's fresh ingredients.
- Canceling an order gives back just that charge, to its student and to the supply. The order is marked
  as canceled, and keeps its sheets and `charges`. No other order, student or term changes, and nor do
  that student's credits or enrollment.

Those proofs leave out three things, which are only checked or tested, as listed further down:
- **How much is spare.** Approvals, suggested sizes, `fresh` and a classmate's share are right only if
  the spare is, and adding it up over the class isn't proved. A jar in older data may already have less
  than is held in it, so a classmate can still find that one empty.
- **Credits.** The scoop that goes on the shelf is proved, but crediting it to its maker isn't.
- **The routes,** which read the request and the saved data, and save and send the answer. Before the
  arithmetic, they also refuse an order from someone who isn't enrolled or has placed 1,000 already,
  for an unknown recipe, or for a weight that's finer than the scale.

**Proved of every route,** and also checked on every change:
- Only the teacher sets up a term, enrolls a student, cancels an order or lowers anyone's charges.
- A student changes nobody's charges but their own, and nobody places an order for someone else.
- A saved recipe is never edited.
- Nobody places more than their 1,000 orders in a term.

These trust the server library to store the data, and to say whose account sent a request. They're
about accounts and not people: the teacher can replace a student's password, and then log in as them.

**Checked on every change,** which isn't saved if one fails. A bucket counts as a cup here.
- Nobody is over their share of a jar, no jar is overdrawn, and nothing is drawn or charged that the
  term doesn't list. No order uses a leftover that has any such thing.
- No more seats are taken than the term has.
- No order, cancellation or revision leaves a jar with less than is held in it, or widens such a gap in older data.
- A credit leaves the record of what a seat's orders took as it was.
- Each gram that leaves the supply is charged to one student or is on the shelf, until the teacher
  throws it out.
- A student's charges in a term move with what's in the cups that they ordered in it. So a credit goes
  to the student and the term that paid, and comes out of the cup.
- A cup gives up only the weight that was offered from it, which uses up the offer. Nothing else in an
  order ever changes, unless it's canceled.
- A cancellation empties all of an order's cups, isn't recorded as a credit, and is never undone. The
  order is in the current term, has neither taken from the shelf nor given to it, and is then never on
  offer.
- When a leftover goes on the shelf, it reaches the scale's minimum and has only what the term lists.
- A new order is in the current term, and its sheets add up and can be weighed on that term's scale.
  Its `charges` are what's rationed in its cups, and the jars and leftovers go down by what its sheets
  say.
- A poured row's cups have only pours, and each bucket keeps all that wasn't poured, which is the same
  weight for both.

These look at what a change edits, so they don't audit rows that were saved before they were added.

**Only tested:**
- That a route passes on the recipe, the weight, the extra and the books that the request is about,
  and that a preview or a refusal shows what was decided.
- That all of the spare is offered, and that no revision or cancellation is refused needlessly. Random
  orders, credits, cancellations, withdrawals and revisions are compared with a plain model of one jar.
- That a canceled order frees a withdrawn student's seat, keeps them on the roster, and still counts
  toward their 1,000 orders.
- That no reply, even to a retry, shows a canceled order as if it stood.
- That a write is refused for a query or a body that it wouldn't read, and saves nothing.
- That sheets are shown with their `leftovers` and `same_tiles`.
- That an offer from a row names its cup or its bucket, and is refused for a trace there that its
  scoop misses.
- How a leftover's ingredients are divided among the tiles or buckets that share it, and a bucket's
  among its pours.
- Which materials and shortages a refusal lists, and the percentages that a recipe shows.
- That a student is enrolled whenever a seat is free, whatever name they joined under.
- That a reset shuts out the teacher's old password and sessions, and changes nothing else.
- Who may see what, including that no reply tells a student about a classmate's orders or offers. The
  whole class does see what's left in the jars and what's on the shelf, and may learn what's spare.
- That an order which an earlier release saved is read with the same cups and buckets.
- The JSON, and crashes, retries and requests that arrive at once.
