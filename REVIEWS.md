# Reviews

The owner has settled every question below. README.md and NOTES.md say what holds today.

## 2027-01-08, after cancellations were added (d3de98c)

**No bug found.** All of this was tried against the built server:
- Some 60,000 random steps, compared with a separate model written from NOTES.md. They were recipes,
  batches, both kinds of row, offers, credits, cancellations, withdrawals, revisions, new terms and
  kills. Every sheet, verdict, allowance and jar matched, and each size that was offered was the limit.
- Cancellations racing each other and the acceptance of an offer, orders racing for one share, and
  retries with one key, before and after a restart. Nothing was charged or refunded twice.
- Strangers, classmates and accounts that aren't enrolled, and whether a page's cursor gives away a
  classmate's offer. Odd names, odd numbers, repeated JSON keys, and the quotas.
- Data from the first release, with a gap in its jar. Its orders read the same, and those that gave
  nothing to the shelf could be canceled.
- The largest rows, with 200 ingredients in 100 leftovers. None of the timed requests took over 0.2 s.
- A second server on the same data, which is refused, and a journal cut in half. After a clean stop
  that's refused too. After a kill, the server starts without the lost orders, and logs only that it
  removed a torn line.
- The examples in README.md.

### For the owner to decide
None of these breaks a rule, but each could hurt someone. The class is the ticket's: 2 seats, 10 g of
cobalt, and Blue at 1% cobalt.

1. **A retry can hand out a canceled order's sheet as if it stood.** Ann orders 500 g of Blue with an
   `Idempotency-Key`, and the teacher cancels it. Sending it again with that key gets 201 and the
   sheet, with no `canceled`. If she mixes it, 5 g of cobalt leaves the jar, while the books show
   `used` 0 and a full jar. NOTES.md says this is deliberate. Should the retry say that it's canceled?
2. **An order that's on offer is canceled with no warning.** Ann orders 500 g and offers 100 g of it,
   which suggests that it was mixed. Canceling it refunds all 5 g, and drops the offer. The reply
   doesn't mention the offer, and this can't be undone. Should the teacher have to drop it first?
3. **One wrongly accepted offer makes a mistaken order permanent.** Ann orders 350 g, and 10 g of it is
   shelved. The teacher throws that out, unused, but canceling still gets 409 `cannot_cancel`. Ann is
   left with 3.4 g of her 5 g used. This is the open question in NOTES.md.
4. **A cancellation ignores a body.** Sending `{"grams": 315}`, to take back just that much of 350 g,
   gets 200 and cancels the whole order for good. The route takes no body. Should it refuse one?
5. **A leaked teacher's password can't be shut out.** Restarting with a new `TEACHER_PASSWORD` changes
   nothing: the old one still logs in. A second teacher, added by `TEACHER_NAME`, gets 403 for replacing
   it. You settled that nobody changes their own password, but that account can now also cancel any
   order for good.

## 2027-01-08, a second look at the same code (77432b6)

**No bug found.** This looked where the review above didn't, again with the built server:
- Forty random classes, each carried through three earlier builds (c873d3b, 13699b8, 31144ee) and then
  this one, with offers waiting at each upgrade. Every list read the same afterward, the jars added
  up, and each preview matched its order. Going back a build after a cancellation is refused.
- A full class: 1,000 students, 100 jars and 2,000 credits, then orders, revisions and the roster. Also
  the deepest recipes, 50 of them in one, and pages of very large orders. None of the timed requests
  took over 0.1 s.
- Races for the last seats and for one leftover, an order against a revision, a withdrawal, a new term
  or a throwing out, and accepting an offer against dropping it. Each ended as if they'd taken turns.
- Fourteen kills while six students were ordering, in a run that rewrote the journal. With retries by
  key, each of 1,676 orders was saved and charged once, and a leftover still scooped the same.
- The data folder replaced, overwritten or deleted while in use (writes get 503), reached through a
  link (works), out of room (507, and a retry then works), and with one bit flipped (won't start).
- Sessions after a new password, a logout and a kill. Cursors and keys from another caller or term,
  and names that need escaping in a path.

### For the owner to decide
None of these breaks a rule. The class is the same as above.

1. **A sheet can call for a leftover that nobody can look up.** Ann shelves 100 g of Blue, and Bo orders
   200 g of half that and half frit. His sheet and his recipe give only the leftover's 32-digit id. His
   order took the last of it, so it's gone from `GET /shelf`, for the teacher too, before he has
   fetched the tub. Should a sheet give the leftover's title?
2. **A student pays for a leftover that's thrown out before they mix it.** Bo orders 350 g of a shelved
   400 g of Blue, and the teacher then finds it spoiled and throws it out. Canceling his order gets 409
   `cannot_cancel`, as the ticket says. So he has used 3.5 g of his 5 g for nothing, while its maker
   keeps her credit. Should there be a way to refund him?
3. **Nobody can see who wrote a recipe.** The teacher saves Blue, and Bo saves another "Blue" with 5%
   cobalt. No reply shows an author, even to the teacher. If Ann picks his by its name, 100 g takes her
   whole share. Should recipes show their author?
4. **Different tiles can get the same sheet, with no warning.** Eleven tiles of 50 g from 1% to 1.5%
   cobalt, weighed from scratch with a 20 g jar, get 0.5, 0.5, 0.6, 0.6, 0.6, 0.6, 0.7, 0.7, 0.7, 0.7 and
   0.8 g. The student pays for eleven tests and gets four. That follows the rounding that you settled.
   Should the reply say so, or suggest pouring?
5. **One student can stop the class's orders on a small machine.** With `STET_MEMORY=300M`, Ann placed
   321 rows of 25 tiles and 100 long-named ingredients, well within her quota. Bo's next orders got 507.
   Orders can't be removed, as you settled, so the lasting cure is more memory.
6. **`/healthz` says `ok` while nothing can be saved.** With the data folder deleted under the server,
   a write got 503 and the health check got 200.
