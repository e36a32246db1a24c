# Classroom Glaze Rations

An HTTP service for one ceramics classroom. It expands a student's glaze recipe into raw weights,
charges the costly ones to their share of the term's jars, and returns a weighing sheet, or else the
largest batch that they can afford. Leftovers that go on the class shelf are credited to their maker,
and charged to whoever uses them next.

## Running it

    stet build
    TEACHER_NAME=teacher TEACHER_PASSWORD='a long password' tmp/main

It listens on `HOST` and `PORT` (127.0.0.1:8080), and keeps its data in `DATA` (data/). If it's
reached by a name, list that in `HOSTS`. In another shell:

```sh
api() { curl -s -X "$2" "127.0.0.1:8080$3" -H "Authorization: Bearer $1" ${4:+--json "$4"}; echo; }
field() { python3 -c "import json, sys; print(json.load(sys.stdin)['$1'])"; }

teacher=$(curl -s 127.0.0.1:8080/login --json '{"name": "teacher", "password": "a long password"}' | field token)
ann=$(curl -s 127.0.0.1:8080/join --json '{"name": "ann", "password": "another long one"}' | field token)

api $teacher POST /terms '{"name": "Spring", "scale": {"step": 0.1, "minimum": 0.5},
  "supply": {"seats": 20, "jars": {"cobalt": 200}, "plentiful": ["frit", "kaolin"]}}'
api $teacher PUT /students/ann

clear=$(api $ann POST /recipes '{"name": "Clear", "lines": [
  {"of": {"ingredient": "frit"}, "parts": 85}, {"of": {"ingredient": "kaolin"}, "parts": 15}]}' | field id)
blue=$(api $ann POST /recipes '{"name": "Blue", "lines": [
  {"of": {"recipe": "'$clear'"}, "parts": 98}, {"of": {"ingredient": "cobalt"}, "parts": 2}]}' | field id)

# Ann's share is 10 g of cobalt. The batch takes 5 g and the tiles 3 g, so she's then offered 102.4 g.
order=$(api $ann POST /batches '{"recipe": "'$blue'", "grams": 250}' | field id)
api $ann POST /tile-rows '{"from": "'$clear'", "to": "'$blue'", "tiles": 3, "grams": 100}'
api $ann POST /batches '{"recipe": "'$blue'", "grams": 500}'

# She gives 100 g of her batch to the shelf, and gets 2 g back.
offer=$(api $ann POST /offers '{"order": "'$order'", "grams": 100}' | field id)
api $teacher POST /offers/$offer/accept
api $ann GET /allowance
```

## Routes

Weights are grams, to three decimal places. "Class" is the teacher and this term's students.

| Route | Who | What it does |
|-|-|-|
| `POST /join`, `/login`, `/logout` | anyone | An account opens nothing until it's enrolled |
| `POST /terms` | teacher | Starts a term, with full jars and nobody enrolled |
| `PUT /term` | teacher | Revises the current term, with the same body |
| `GET /term` | class | The scale, the shares, and what's left in the jars |
| `PUT`, `DELETE /students/:name` | teacher | Enrolls or withdraws a student |
| `PUT /students/:name/password` | teacher | Replaces a forgotten `password` |
| `GET /students` | teacher | Everyone's allowance |
| `GET /allowance` | student | Their own |
| `POST /recipes` | class | Each line is `of` an `ingredient`, a `recipe` or a `leftover`. Parts needn't add up to 100 |
| `GET /recipes`, `/recipes/:id` | class | Recipes, as written and expanded |
| `DELETE /recipes/:id` | author, teacher | Recipes that include it still work |
| `POST /batches`, `/tile-rows` | student | Charges an order, and returns a sheet for each cup. A row's `grams` is for each tile |
| `POST /batches/preview`, `/tile-rows/preview` | student | The same sheets or refusal, with no charge |
| `GET /orders`, `/orders/:id` | owner, teacher | Past orders and their sheets |
| `POST /offers` | owner, teacher | Offers `grams` of an `order` to the shelf. For a row, give the `cup`, counted from 1 |
| `GET /offers`, `DELETE /offers/:id` | owner, teacher | Lists waiting offers, or drops one |
| `POST /offers/:id/accept` | teacher | Shelves the leftover, and credits its maker |
| `GET /shelf` | class | Leftovers, and what's in them |
| `DELETE /shelf/:id` | teacher | Throws one out |

A list has `items` and `next`, and takes `?limit=` and `?from=NEXT`. Send an `Idempotency-Key` header
with an order, and a retry won't be charged again. An error has an `error` code and a `message`, and
these two say more:

- 409 `unaffordable` has the `shortages`, each of a `share`, a `jar` or the `shelf`, and the
  `largest_affordable` order with its sheets. That's null if it would be too little to weigh. Order
  that weight to take it.
- 422 `too_little_to_weigh` has the `materials` at fault, and the `smallest_weighable` order.

## What's checked

**Proved,** of the functions that do the arithmetic:
- Every sheet that's approved or offered adds up to its cup's weight, in whole steps of the scale,
  with no line under the scale's minimum.
- An order is refused as too little just when some material's exact weight is under that minimum.
- When a batch is split into steps, a larger one never needs less of any material.
- A jar covers all of its shares, and they couldn't be a milligram larger.
- Scooping from a cup or a leftover takes the weight that was asked for, and makes or loses none of
  any ingredient.
- An order's charge is exactly what it takes from the supply and the shelf.

**Checked on every change,** which isn't saved if one fails:
- Nobody is over their share of a jar, and no jar is overdrawn.
- Each gram that leaves the supply is charged to one student or is on the shelf, until it's thrown out.
- A student spends only their own share. Only the teacher sets the supply, enrolls or credits.

**Only tested:** expanding recipes and tile blends, how close rounding stays to the recipe, adding up
an order's sheets to find what it takes, that the offered batch is affordable and the largest, that a
credit goes to the right student and term, who may see what, the JSON, and crashes, retries and
requests that arrive at once.
