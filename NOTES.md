# Notes

## Open questions about the spec
- **Who pays for a leftover?** The spec only rules out charging both in full. Here the maker gets
  full credit when it goes on the shelf, and each later user pays for what they take. So colorant
  on the shelf is in nobody's account, and a jar can run out while students still have allowance.
  Orders are checked against the jar too. If the teacher accepts each offer, one student can empty a
  jar onto the shelf and keep their whole share. The maker could instead get only part of the credit,
  or get it as the leftover is used.
- **What's last term's glaze worth?** Here its credit goes to the term that paid, where it can't be
  spent, and the next user pays in full. It could count toward the maker's current share instead.
- **What makes a leftover usable?** Here the teacher decides, and the scale has to be able to weigh
  it. Without the teacher's word, a student could take the credit and keep the glaze. The
  teacher can accept one that has an unlisted ingredient, though nobody can use it this term.
- **How large is a share?** Here it's each jar divided equally by the term's number of seats, so a
  student who joins late shrinks nobody's share.
- **How is a row of tiles mixed?** Here each tile gets its own cup, weighed from scratch, and so
  every cup has to be weighable. It isn't poured together from two larger batches.
- **Is water counted?** Here every weight is dry weight, including a leftover's.
- **How far may rounding move a recipe?** Here there's no limit but the scale's. On a 1 g scale, ten
  colorants of 1.6 g are each weighed as 2 g, and the base drops from 84 g to 80 g. Such a batch could
  be refused instead.
- **Can the teacher undo a slip?** Here a new term can't be taken back, and a jar that's renamed is a
  new, full one with fresh shares, until its old name is put back. Either could ask for confirmation.
- **Who looks after passwords?** Here only the teacher can replace a student's, and so can log in as
  them. Nobody can change their own, even the teacher. Anyone may join under any free name, including
  one that looks like a classmate's. The teacher could hand out invitations instead.
- **How long are orders kept?** Here for good, and in memory. The largest take about 0.65 MB each.
  Those of past terms could be removed.

## Rules that must always hold
1. The weights on my sheet add up to the batch that I asked for, and the scale can show each one.
   They follow my recipe, but for rounding.
2. I'm never told to weigh less than the scale can, and no ingredient is dropped or bumped up to get
   around that. The batch is refused instead.
3. Nobody uses more than their share, and nobody is sent to a jar or a leftover for more than is in it.
   Nobody takes an ingredient that the term doesn't list.
4. If I can't afford a batch, I pay nothing, and I'm shown the largest one that I can afford.
5. No gram is charged twice. What the next users pay for a leftover was credited to its maker, and a
   maker is never credited more than they paid. I'm charged just what my sheets take and my order
   shows, and a credit is given once, to the student and the term that paid.
6. Only my account can spend my share, and only the teacher can set the supply or grant a credit.
7. A classmate can't see my orders, my offers or my allowance.

## Other rules
- A weight that falls between two steps of the scale is refused, and not rounded.
- A sheet is rounded from its smallest material up, each to the nearest step of its part of what's
  left. So the bulk takes up the difference, which in a long recipe can be more than one step.
- A student is charged the weights on the sheet. "Too little to weigh" goes by the unrounded ones.
- A leftover is weighed as one material, so a trace of colorant inside it is never too little. What's
  in it is charged and credited to the milligram, so a trace in a small scoop may be free.
- If a leftover runs short, the colorant that a refusal says is `needed` counts just what it holds.
- A placed order can't be canceled. To get its cost back, give the glaze to the shelf.
- A cup has one waiting offer at a time, and can't give more in all than it was made with.
- An offer that names no cup is from the first, even in a row of tiles.
- An offer has to reach the scale's minimum both when it's made and when it's accepted.
- A credit goes to the term that paid for the glaze. The shelf and the recipes carry over to the next
  term, and a leftover is charged to the term that it's used in.
- A maker keeps the credit for a leftover that's thrown out. Recipes that name it can't be made.
- There's none of an ingredient that the term doesn't list, so a recipe or a leftover that has it
  can't be used. A refusal shows 0 g of that leftover as available. Ingredient names have to match
  exactly, including their case.
- A recipe can't be edited. Save a new one.
- A term can't be revised to have fewer seats than are taken, or a smaller jar or share than was used.
- A withdrawn student's seat stays taken while they're charged for any of the term's jars. So if
  their seat has gone to someone else, it takes another seat to start rationing something they used.
- Limits: a term has 1,000 seats, 100 jars and 100 plentiful ingredients. A weight is at most
  1,000,000 g, and a row has 2 to 25 tiles. A recipe has 50 lines of up to 10,000 parts, and expands
  to at most 50 materials, in proportions that fit 1,024 bits (at least 30 inner recipes). Each
  person may keep 1,000 recipes, and place 1,000 orders a term.
