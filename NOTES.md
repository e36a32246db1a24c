# Notes

## Rules that must always hold
1. The weights on my sheet add up to the batch that I asked for, and the scale can show each one.
   They follow my recipe, but for rounding.
2. I'm never told to weigh less than the scale can, and no ingredient is dropped or bumped up to get
   around that. The batch is refused instead.
3. Nobody uses more than their share, and nobody is sent to a jar or a leftover for more than is in it.
   Nobody takes an ingredient that the term doesn't list.
4. If I can't afford a batch, I pay nothing, and I'm shown the largest one that I can afford.
5. No gram is charged twice. What the next users pay for a leftover was credited to its maker, and a
   maker is never credited more than they paid. I'm charged just what my sheets take and my order
   shows, and a credit is given once, to the student and the term that paid.
6. Only my account can spend my share, and only the teacher can set the supply, grant a credit or
   cancel an order.
7. A classmate can't see my orders, my offers or my allowance. The class may learn what's spare.
8. Nothing that my classmates order or are credited takes out of the jar the part of my share that I
   haven't yet ordered.
9. Nobody is credited for a leftover that can't be used when it's shelved.
10. My pours add up to each cup, the scale can weigh each one, and they leave exactly the extra in
    each bucket.
11. Between them, my cups and buckets hold just what I paid for, to the milligram of each ingredient.
    Nothing that I pour is charged or credited twice.
12. A canceled order costs me nothing, and changes nobody else's charges. Its sheets and `charges` are
    then only a record, and its cups and buckets hold nothing.
13. No reply shows me a canceled order as if it stood.
14. A request that's refused for its query or its body changes nothing.
15. A reset shuts out whoever had the teacher's old password, and changes no other account and nothing
    in the books.

## Other rules
- A share is each jar divided equally by the term's seats, so a late student shrinks nobody's share.
- A jar **holds** something for each seat: the share, less all that its student's orders took this
  term, fresh or in leftovers, ignoring credits. That's never below zero, and a free seat has a whole
  share held. Whatever else the jar has is **spare**.
- An order may weigh out of a jar no more than what's held for its student plus the spare, both as
  they stand before it. A refusal lists that limit, `held`, only when it's less than both what's left
  of the share and what's in the jar.
- An allowance's `fresh` is the least of those three. A withdrawn student's is worked out the same way.
- In data saved before jars held shares, what a seat was charged then stands for what its orders took.
  If that leaves a jar with less than is held, nothing is spare, and students get what's held for them
  as they come, until the jar is empty.
- Every weight is dry weight, including a leftover's.
- Each tile gets its own cup. Unless the row is poured, that's weighed from scratch, so every cup has
  to be weighable.
- A **poured** row mixes each of its two recipes once, in a bucket. Tile k of n takes (k−1)/(n−1) of
  its cup from `to`, and the rest from `from`. The smaller pour is rounded to the nearest step, halves
  up, and the other makes up the cup. In a middle tile, `from` counts as the smaller.
- A bucket weighs its pours plus the row's `extra`, and has the sheet of a batch of that weight. The
  student pays for both buckets' sheets as one order, and every limit applies to the two together.
- A row that isn't poured gets 400 for any `extra`, even 0. A null `poured`, `extra` or `bucket` gets
  400 too.
- After enrollment, recipes and the quota, a poured row is refused for the first of these: `grams` or
  `extra` is `finer_than_scale`, a bucket is `too_heavy`, a pour or a material in a bucket is
  `too_little_to_weigh` before its own rounding, or it's `unaffordable`. A trace within a pour is fine.
- A refusal names a pour by its bucket, ahead of any other materials. The sizes that it suggests keep
  `tiles` and `extra`, are never too heavy, and are null if no size would do.
- A row that isn't poured, and is too little to weigh, is also told the smallest that could be poured
  with no extra.
- Tiles are poured in order from the first. Each pour is a scoop of what's then in its bucket, as that
  was really weighed, to the milligram.
- The extra stays in its bucket, and is all that a bucket can give to the shelf. Every rule for a
  cup's offers and credits applies to each bucket. Its title ends ", from bucket" or ", to bucket".
- A weight that falls between two steps of the scale is refused, and not rounded.
- A sheet is rounded from its smallest material up, each to the nearest step of its part of what's
  left. So the bulk takes up the difference, which in a long recipe can be more than one step. Only
  the scale limits how far that moves a recipe.
- A student is charged the weights on the sheet. "Too little to weigh" goes by the unrounded ones.
- A leftover is weighed as one material, so a trace of colorant inside it is never too little. What's
  in it is charged and credited to the milligram, so a trace in a small scoop may be free.
- If a leftover runs short, the colorant that a refusal says is `needed` counts just what it holds.
- The teacher's word is enough that an order wasn't mixed. Canceling it gives its student and the
  supply back all that its sheets call for, even what's plentiful or no longer listed.
- A cancellation isn't a credit. Allowances, jars, what's held, taken seats and revisions are worked
  out as if the order had never been placed. It still counts toward the student's 1,000 orders.
- An order can't be canceled if it already is, is from an earlier term, calls for a leftover, or has
  ever given any glaze to the shelf, even once that leftover is thrown out. A cancellation can't be
  undone.
- Canceling an order drops its waiting offers. It has nothing left to offer, so a new one gets 409
  `more_than_made`.
- A retry with an offer's `Idempotency-Key` gets the first reply, even if a cancellation has since
  dropped that offer.
- A cup has one waiting offer at a time, and can't give more in all than it was made with.
- An offer from a row has to name its cup or its bucket, or it gets 422 `unknown_cup`. One from a
  batch needn't. Naming both gets the same, and so does naming a bucket of an order that has none.
- An offer has to reach the scale's minimum both when it's made and when it's accepted.
- At both times, it gets 422 `unknown_ingredient` if what's left in its cup has even a milligram of
  anything that the current term doesn't list. Any other refusal comes first, and a waiting offer
  stays waiting. Beyond that, the teacher's word makes a leftover usable.
- A credit is full and immediate, and each later user pays for what they take. It renews the allowance
  but not the jar, so it can always be spent on leftovers, and on fresh colorant only if some is spare.
- A credit goes to the term that paid for the glaze, so last term's earns nothing that can be spent.
  The shelf and the recipes carry over, and a leftover is charged to the term that it's used in.
- A maker keeps the credit for a leftover that's thrown out. Recipes that name it can't be made.
- There's none of an ingredient that the term doesn't list, so a recipe or a leftover that has it
  can't be used. A refusal shows 0 g of that leftover as available. Ingredient names have to match
  exactly, including their case.
- A recipe can't be edited. Save a new one. No reply shows its author.
- A term can't be revised to have fewer seats than are taken, or a smaller jar or share than was used.
  Nor can it leave a jar with less than is held, unless the jar already had a gap at least as wide.
- A jar that the term doesn't have has no gap. So once an old jar with a gap is dropped or renamed,
  putting it back that term is refused at any size. So is rationing something plentiful whose old
  credits would leave a gap.
- A new term can't be taken back. A jar that's renamed is a new, full one with fresh shares, until its
  old name is put back.
- A withdrawn student's seat stays taken if their orders this term took anything that's now in a jar,
  even if all of it was credited. So if their seat has gone to someone else, it takes another seat to
  start rationing something they used. They stay on the roster if they ordered anything, even if it
  was all canceled, and whether that was before or after they withdrew.
- Only the teacher can replace a student's password, and nobody can change their own. Anyone may join
  under any free name, even one that looks like a classmate's.
- Only exactly `RESET_TEACHER=1` is a reset, so `true` or `yes` is an ordinary start. Its password needs
  8 characters to 4,096 bytes, and can't be blank, very common or a hash, or have a control character.
  A reset that's refused exits with 2.
- A bare `?` counts as no query. An empty JSON object counts as no body, with any spacing or content
  type. The 400 for a query or a body comes before `not_enrolled`, and before a 404 for an unknown id.
- Orders are kept for good, and in memory. The largest take about 0.65 MB each.
- Limits: a term has 1,000 seats, 100 jars and 100 plentiful ingredients. A weight, an extra or a
  bucket is at most 1,000,000 g, and a row has 2 to 25 tiles. A recipe has 50 lines of up to 10,000
  parts, and expands to at most 50 materials, in proportions that fit 1,024 bits (at least 30 inner
  recipes). Each person may keep 1,000 recipes, and place 1,000 orders a term.
