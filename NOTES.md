# Notes

README.md explains shares, and what's held, spare and fresh.

## Rules that must always hold
1. The weights on my sheet add up to its cup or bucket, and the scale can show each one. They follow
   my recipe, but for rounding. Each cup weighs what I asked for, and pours leave exactly the extra in
   each bucket.
2. I'm never told to weigh or pour less than the scale can, and no ingredient is dropped or bumped up
   to get around that. The order is refused instead.
3. Nobody uses more than their share, and nobody is sent to a jar or a leftover for more than is in it.
   Nobody takes an ingredient that the term doesn't list.
4. Nothing that my classmates order or are credited takes out of the jar the part of my share that I
   haven't yet ordered.
5. If I can't afford a batch, I pay nothing, and I'm shown the largest one that I can afford.
6. No gram is charged or credited twice. I'm charged just what my sheets take, my order shows, and my
   cups and buckets hold between them, to the milligram of each ingredient. What the next users pay for
   a leftover was credited to its maker. A credit goes to the student and the term that paid, and is
   never more than they paid.
7. Nobody is credited for a leftover that can't be used when it's shelved.
8. A canceled order costs me nothing, and changes nobody else's charges. Its sheets and `charges` are
   then only a record, its cups and buckets hold nothing, and no reply shows it as if it stood.
9. Only my account can spend my share, and only the teacher can set the supply, grant a credit or
   cancel an order.
10. A classmate can't see my orders, my offers or my allowance. The class may learn what's spare.
11. A request that's refused for its query or its body changes nothing.
12. A reset shuts out whoever had the teacher's old password, and changes no other account and nothing
    in the books.

## Other rules

### Terms and seats
- Until a term is started, whatever needs one gets 409 `no_term`. A new term can't be taken back.
- The teacher has to be enrolled to order, and then takes a seat like anyone else.
- A term can't be revised to have fewer seats than are taken, or a smaller jar or share than was used.
- A jar that's renamed is a new, full one with new shares, until its old name is put back.
- Ingredient names have to match exactly, including their case.
- A withdrawn student's seat stays taken if their orders this term took anything that's now in a jar,
  even if all of it was credited. So if their seat has gone to someone else, it takes another seat to
  start rationing something they used. They stay on the roster if they ordered anything, even if it
  was all canceled, and whether that was before or after they withdrew.

### Shares and jars
- An order goes by what's held and spare as they stand before it.
- An allowance's `fresh` is the least of what's left of the share, what's in the jar, and what's held
  plus the spare, even for a withdrawn student. A refusal lists that last limit, `held`, only when it's
  less than both of the others.
- In data saved before jars held shares, what a seat was charged then stands for what its orders took.
  That may leave a jar with less than is held, which is a **gap**. Then nothing is spare, and students
  get what's held for them as they come, until the jar is empty.
- A jar that the term doesn't have has no gap, and a revision can't open one. So once an old jar with a
  gap is dropped or renamed, putting it back that term is refused at any size. So is rationing
  something plentiful whose old credits would leave a gap.

### Recipes and sheets
- No reply shows a recipe's author.
- Every weight is dry weight, including a leftover's.
- A sheet is rounded from its smallest material up, each to the nearest step of its part of what's
  left. So the bulk takes up the difference, which in a long recipe can be more than one step. Only
  the scale limits how far that moves a recipe.

### Poured rows
- Tile k of n takes (k−1)/(n−1) of its cup from `to`, and the rest from `from`. The smaller pour is
  rounded to the nearest step, halves up, and the other makes up the cup. In a middle tile, `from`
  counts as the smaller.
- Each pour is a scoop of what's then in its bucket, as that was really weighed, to the milligram.
- Shares, jars and the shelf have to cover the two buckets together.
- A pour that's too little is listed ahead of any other materials. A trace within a pour is fine.
- A row that isn't poured gets 400 for any `extra`, even 0.

### Offers
- A cup or a bucket has one waiting offer at a time. A cup can't give more in all than it was made
  with, or a bucket more than its extra. A bucket's title ends ", from bucket" or ", to bucket".
- An offer gets 422 `unknown_cup` if it's from a row and names no cup or bucket, if it names both, or
  if it names one that its order doesn't have.
- An offer has to reach the scale's minimum both when it's made and when it's accepted.
- At both times, it gets 422 `unknown_ingredient` if what's left in its cup or bucket has even a
  milligram of anything that the current term doesn't list. Any other refusal comes first, and a
  waiting offer stays waiting. Beyond that, the teacher's word makes a leftover usable.

### Credits and leftovers
- A credit is full and immediate, but last term's glaze earns nothing that can be spent. The shelf and
  the recipes carry over, and a leftover is charged to the term that it's used in.
- A leftover is weighed as one material, so a trace of colorant inside it is never too little. What's
  in it is charged and credited to the milligram, so a trace in a small scoop may be free.
- If a leftover runs short, the colorant that a refusal says is `needed` counts just what's in it. If it
  has an ingredient that the term doesn't list, a refusal shows 0 g of it as available.
- A maker keeps the credit for a leftover that's thrown out. Recipes that name it can't be made.

### Canceling
- The teacher's word is enough that an order wasn't mixed. The refund includes what's plentiful or no
  longer listed.
- Allowances, jars, what's held, taken seats and revisions are worked out as if a canceled order had
  never been placed.
- A new offer from a canceled order gets 409 `more_than_made`.

### Requests and retries
- An `Idempotency-Key` belongs to its sender, who gets 409 `key_reused` for a different request with
  it. An order that was refused is decided again when it's retried.
- A retry of an offer gets the first reply, even if a cancellation has since dropped that offer.
- An order is refused for enrollment first, then an unknown recipe, then the quota, and then a `grams`
  or an `extra` that's `finer_than_scale`. README.md has the order of the other answers.
- A null `poured`, `extra`, `cup` or `bucket` gets 400.
- A bare `?` counts as no query. An empty JSON object counts as no body, with any spacing or content
  type. The 400 for a query or a body comes before `not_enrolled`, and before a 404 for an unknown id.

### Accounts
- Nobody can change their own password through a route. Anyone may join under any free name, even one
  that looks like a classmate's.
- Only exactly `RESET_TEACHER=1` is a reset, so `true` or `yes` is an ordinary start. Its password needs
  8 characters to 4,096 bytes, and can't be blank, very common or a hash, or have a control character.
  A reset that's refused exits with 2.

### Limits
- A term has at most 1,000 seats, 100 jars and 100 plentiful ingredients.
- A weight or an extra is at most 1,000,000 g, and a row has 2 to 25 tiles. The largest orders take
  about 0.65 MB of memory each.
- A recipe has at most 50 lines, of up to 10,000 parts each. It expands to at most 50 materials, in
  proportions that fit 1,024 bits (at least 30 inner recipes). Each person may keep 1,000 recipes.
- A page's `limit` is 1 to 200. Orders are listed newest first.
