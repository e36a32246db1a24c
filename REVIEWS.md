# Reviews

## 2027-01-08, after cancellations were added (d3de98c)

**No bug found.** All of this was tried against the built server:
- Some 60,000 random steps, compared with a separate model written from NOTES.md. They were recipes,
  batches, both kinds of row, offers, credits, cancellations, withdrawals, revisions, new terms and
  kills. Every sheet, verdict, allowance and jar matched, and each size that was offered was the limit.
- Cancellations racing each other and the acceptance of an offer, orders racing for one share, and
  retries with one key, before and after a restart. Nothing was charged or refunded twice.
- Strangers, classmates and accounts that aren't enrolled, and whether a page's cursor gives away a
  classmate's offer. Odd names, odd numbers, repeated JSON keys, and the quotas.
- Data from the first release, with a gap in its jar. Its orders read the same, and those that gave
  nothing to the shelf could be canceled.
- The largest rows, with 200 ingredients in 100 leftovers. None of the timed requests took over 0.2 s.
- A second server on the same data, which is refused, and a journal cut in half. After a clean stop
  that's refused too. After a kill, the server starts without the lost orders, and logs only that it
  removed a torn line.
- The examples in README.md.

### For the owner to decide
None of these breaks a rule, but each could hurt someone. The class is the ticket's: 2 seats, 10 g of
cobalt, and Blue at 1% cobalt.

1. **A retry can hand out a canceled order's sheet as if it stood.** Ann orders 500 g of Blue with an
   `Idempotency-Key`, and the teacher cancels it. Sending it again with that key gets 201 and the
   sheet, with no `canceled`. If she mixes it, 5 g of cobalt leaves the jar, while the books show
   `used` 0 and a full jar. NOTES.md says this is deliberate. Should the retry say that it's canceled?
2. **An order that's on offer is canceled with no warning.** Ann orders 500 g and offers 100 g of it,
   which suggests that it was mixed. Canceling it refunds all 5 g, and drops the offer. The reply
   doesn't mention the offer, and this can't be undone. Should the teacher have to drop it first?
3. **One wrongly accepted offer makes a mistaken order permanent.** Ann orders 350 g, and 10 g of it is
   shelved. The teacher throws that out, unused, but canceling still gets 409 `cannot_cancel`. Ann is
   left with 3.4 g of her 5 g used. This is the open question in NOTES.md.
4. **A cancellation ignores a body.** Sending `{"grams": 315}`, to take back just that much of 350 g,
   gets 200 and cancels the whole order for good. The route takes no body. Should it refuse one?
5. **A leaked teacher's password can't be shut out.** Restarting with a new `TEACHER_PASSWORD` changes
   nothing: the old one still logs in. A second teacher, added by `TEACHER_NAME`, gets 403 for replacing
   it. You settled that nobody changes their own password, but that account can now also cancel any
   order for good.
