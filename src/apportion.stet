// Divides a whole number of scale steps in proportion to a recipe's parts.
//
// Each part in turn gets its share of the steps that are left, rounded to the nearest. With the
// smallest parts first, colorants are rounded best and the bulk absorbs the difference.
//
// `Decimal.split_by_weights` won't do here. It uses largest remainders, so a larger batch can need
// less of an ingredient, and a binary search could then miss the largest affordable one.
import big { Nat }

pub fn split(steps: Size, parts: [Nat]) -> List<Int> {
  require parts.size > 0, parts.all(part => not part.is_zero())
  claim result.size == parts.size and result.sum() == steps
  claim every at, share in result { share >= 0 and share == share_at(steps, parts, at) }

  var shares = List<Int>(), left: Size = steps, pool = total(parts)
  for at, part in parts {
    invariant shares.size == at and shares.sum() + left == steps
    invariant pool.value() == pool_from(parts, at) and left == left_at(steps, parts, at)
    invariant at < parts.size or left == 0
    invariant every i, share in shares { share >= 0 and share == share_at(steps, parts, i) }

    share = nearest_share(left, part, pool)
    shares.push(share)
    left -= share
    pool = pool.checked_sub(part) else panic("the pool includes this part")
  }

  shares
}

pub fn total(parts: [Nat]) -> Nat {
  claim result.value() == parts.sum(part => part.value())

  var sum = Nat.zero()
  for part in parts { sum = sum.add(part) }
  sum
}

fn nearest_share(steps: Size, part: Nat, pool: Nat) -> Size {
  claim result == nearest(steps, part.value(), pool.value())

  doubled = part.mul(Nat.from_u64(u64(2 * steps))).add(pool)
  division = doubled.div_rem(pool.add(pool)) else panic("the pool is empty")
  Size(division.quotient.to_u64() else panic("the part is larger than the pool"))
}

spec fn nearest(steps: Int, part: Int, pool: Int) -> Int {
  if pool > 0 { (2 * steps * part + pool) / (2 * pool) } else { 0 }
}

spec fn pool_from(parts: [Nat], at: Int) -> Int {
  if 0 <= at <= parts.size { parts[at..].sum(part => part.value()) } else { 0 }
}

spec fn share_of(left: Int, parts: [Nat], at: Int) -> Int {
  if 0 <= at < parts.size { nearest(left, parts[at].value(), pool_from(parts, at)) } else { 0 }
}

// The steps that the parts before `at` leave over.
spec fn left_at(steps: Int, parts: [Nat], at: Int) -> Int {
  if at <= 0 { return steps }
  left = left_at(steps, parts, at - 1)
  left - share_of(left, parts, at - 1)
}

pub spec fn share_at(steps: Int, parts: [Nat], at: Int) -> Int {
  share_of(left_at(steps, parts, at), parts, at)
}

pub proof fn a_larger_batch_never_needs_less(small: Int, large: Int, parts: [Nat], at: Int) {
  require 0 <= small <= large, 0 <= at < parts.size
  claim share_at(small, parts, at) <= share_at(large, parts, at)
  claim 0 <= left_at(small, parts, at + 1) <= left_at(large, parts, at + 1)

  if at > 0 { a_larger_batch_never_needs_less(small, large, parts, at - 1) }
  both_sides_grow(
    left_at(small, parts, at),
    left_at(large, parts, at),
    parts[at].value(),
    pool_from(parts, at),
  )
}

// With more steps, neither a part's share nor what it leaves for the others shrinks.
proof fn both_sides_grow(small: Int, large: Int, part: Int, pool: Int) {
  require 0 <= small <= large, 0 <= part <= pool
  claim nearest(small, part, pool) <= nearest(large, part, pool)
  claim 0 <= small - nearest(small, part, pool) <= large - nearest(large, part, pool)
}

// If the smallest part comes first, and needs `least` steps before rounding, no part gets fewer.
pub proof fn rounding_keeps_the_minimum(steps: Int, parts: [Nat], least: Int, at: Int) {
  require steps >= 0, least >= 0, 0 <= at < parts.size
  require every part in parts { part.value() > 0 }
  require every i in 1..parts.size { parts[i - 1].value() <= parts[i].value() }
  require steps * parts[0].value() >= least * parts.sum(part => part.value())
  claim share_at(steps, parts, at) >= least
  claim left_at(steps, parts, at) * parts[at].value() >= least * pool_from(parts, at)

  if at > 0 {
    rounding_keeps_the_minimum(steps, parts, least, at - 1)
    enough_is_left(
      left_at(steps, parts, at - 1),
      parts[at - 1].value(),
      parts[at].value(),
      pool_from(parts, at),
      least,
    )
  }
}

proof fn enough_is_left(steps: Int, part: Int, next: Int, rest: Int, least: Int) {
  require 0 < part <= next <= rest, least >= 0, steps * part >= least * (part + rest)
  claim (steps - nearest(steps, part, part + rest)) * next >= least * rest
}
