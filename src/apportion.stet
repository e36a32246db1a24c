// Divides a whole number of scale steps in proportion to a recipe's parts.
//
// Each part in turn gets its share of the steps that are left, rounded to the nearest. With the
// smallest parts first, colorants are rounded best and the bulk absorbs the difference.
//
// `Decimal.split_by_weights` won't do here. It uses largest remainders, so a larger batch can need
// less of an ingredient, and a binary search could then miss the largest affordable one.
import big { Nat }
import ./rounding { left_at, nearest, pool_from, share_at }

pub fn split(steps: Size, parts: [Nat]) -> List<Int> {
  require parts.size > 0, parts.all(part => not part.is_zero())
  claim result.size == parts.size and result.sum() == steps
  claim every at, share in result { share >= 0 and share == share_at(steps, values(parts), at) }

  var shares = List<Int>(), left: Size = steps, pool = total(parts)
  for at, part in parts {
    invariant shares.size == at and shares.sum() + left == steps
    invariant pool.value() == pool_from(values(parts), at)
      and left == left_at(steps, values(parts), at)
    invariant at < parts.size or left == 0

    share = nearest_share(left, part, pool)
    shares.push(share)
    left -= share
    pool = pool.checked_sub(part) else panic("the pool includes this part")
  }

  shares
}

pub fn total(parts: [Nat]) -> Nat {
  claim result.value() == parts.sum(part => part.value())

  var sum = Nat.zero()
  for part in parts { sum = sum.add(part) }
  sum
}

fn nearest_share(steps: Size, part: Nat, pool: Nat) -> Size {
  claim result == nearest(steps, part.value(), pool.value())

  doubled = part.mul(Nat.from_u64(u64(2 * steps))).add(pool)
  division = doubled.div_rem(pool.add(pool)) else panic("the pool is empty")
  Size(division.quotient.to_u64() else panic("the part is larger than the pool"))
}

pub spec fn values(parts: [Nat]) -> [Int] { parts.map(part => part.value()) }
