# Notes

## Open questions about the spec
- **Who pays for a leftover?** The spec only rules out charging both in full. Here the maker gets
  full credit when it goes on the shelf, and each later user pays for what they take. So colorant
  on the shelf is in nobody's account, and a jar can run out while students still have allowance.
  Orders are checked against the jar too.
- **What makes a leftover usable?** Here the teacher decides, and the scale has to be able to weigh
  it. Without the teacher's word, a student could take the credit and keep the glaze.
- **How large is a share?** Here it's each jar divided equally by the term's number of seats, so a
  student who joins late shrinks nobody's share.
- **How is a row of tiles mixed?** Here each tile gets its own cup, weighed from scratch, and so
  every cup has to be weighable. It isn't poured together from two larger batches.
- **Is water counted?** Here every weight is dry weight, including a leftover's.

## Rules that must always hold
1. The weights on my sheet add up to the batch that I asked for, and the scale can show each one.
2. I'm never told to weigh less than the scale can, and no ingredient is dropped or bumped up to get
   around that. The batch is refused instead.
3. Nobody uses more than their share, and nobody is sent to a jar or a leftover for more than is in it.
4. If I can't afford a batch, I pay nothing, and I'm shown the largest one that I can afford.
5. No gram is charged twice. What the next users pay for a leftover was credited to its maker, and a
   maker is never credited more than they paid.
6. Only I can spend my share, and only the teacher can set the supply or grant a credit.

## Other rules
