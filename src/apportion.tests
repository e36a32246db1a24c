fn shares(steps: Size, parts: [Int]) -> List<Int> {
  split(steps, parts.map(part => Nat.from_u64(u64(part))))
}

expect shares(1000, [2, 38, 60]) == [20, 380, 600]
expect shares(100, [1, 1, 1]) == [33, 34, 33]
expect shares(0, [1, 2]) == [0, 0]
expect shares(7, [5]) == [7]

// By largest remainders, the first part would drop from 2 steps to 1.
expect shares(10, [2, 6, 6]) == [1, 5, 4] and shares(11, [2, 6, 6]) == [2, 5, 4]

type Part = Int where 1 <= it <= 100_000

test "a share is off by at most half a step for itself and each before it" (
  steps: u32,
  first: Part,
  others: List<Part>,
) {
  parts = ([Int(first)] + others.map(part => Int(part))).sorted()
  pool = parts.sum()
  for at, share in shares(steps, parts) {
    expect 2 * (share * pool - Int(steps) * parts[at]).abs() <= (at + 1) * pool
  }
}

test "what divides exactly isn't rounded" (times: u16, first: Part, others: List<Part>) {
  parts = [Int(first)] + others.map(part => Int(part))
  expect shares(parts.sum() * times, parts) == parts.map(part => part * times)
}
