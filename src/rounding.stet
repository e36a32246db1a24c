// The rule by which a whole number is divided in proportion, and what follows from it. Each part in
// turn gets its share of what's left, rounded to the nearest.
//
// This module is only for proofs. `apportion.split` and `Amounts.portion` each claim to follow it.

pub spec fn nearest(whole: Int, part: Int, pool: Int) -> Int {
  if pool > 0 { (2 * whole * part + pool) / (2 * pool) } else { 0 }
}

pub spec fn pool_from(parts: [Int], at: Int) -> Int {
  if 0 <= at <= parts.size { parts[at..].sum() } else { 0 }
}

spec fn share_of(left: Int, parts: [Int], at: Int) -> Int {
  if 0 <= at < parts.size { nearest(left, parts[at], pool_from(parts, at)) } else { 0 }
}

// What the parts before `at` leave over.
pub spec fn left_at(whole: Int, parts: [Int], at: Int) -> Int {
  if at <= 0 { return whole }
  left = left_at(whole, parts, at - 1)
  left - share_of(left, parts, at - 1)
}

pub spec fn share_at(whole: Int, parts: [Int], at: Int) -> Int {
  share_of(left_at(whole, parts, at), parts, at)
}

pub proof fn nothing_gives_nothing(parts: [Int], at: Int) {
  claim left_at(0, parts, at) == 0 and share_at(0, parts, at) == 0

  if at > 0 { nothing_gives_nothing(parts, at - 1) }
}

pub proof fn a_larger_whole_never_gives_less(small: Int, large: Int, parts: [Int], at: Int) {
  require 0 <= small <= large, 0 <= at < parts.size
  require every part in parts { part > 0 }
  claim 0 <= share_at(small, parts, at) <= share_at(large, parts, at)
  claim 0 <= left_at(small, parts, at + 1) <= left_at(large, parts, at + 1)

  if at > 0 { a_larger_whole_never_gives_less(small, large, parts, at - 1) }
  both_sides_grow(
    left_at(small, parts, at),
    left_at(large, parts, at),
    parts[at],
    pool_from(parts, at),
  )
}

pub proof fn never_more_than_the_whole(whole: Int, parts: [Int], at: Int) {
  require whole >= 0, 0 <= at < parts.size
  require every part in parts { part > 0 }
  claim 0 <= share_at(whole, parts, at) <= whole and left_at(whole, parts, at + 1) <= whole

  if at > 0 { never_more_than_the_whole(whole, parts, at - 1) }
  a_larger_whole_never_gives_less(whole, whole, parts, at)
}

// With a larger whole, neither a part's share nor what it leaves for the others shrinks.
proof fn both_sides_grow(small: Int, large: Int, part: Int, pool: Int) {
  require 0 <= small <= large, 0 <= part <= pool
  claim 0 <= nearest(small, part, pool) <= nearest(large, part, pool)
  claim 0 <= small - nearest(small, part, pool) <= large - nearest(large, part, pool)
}

// If the smallest part comes first, and needs `least` before rounding, no part gets less.
pub proof fn keeps_the_minimum(whole: Int, parts: [Int], least: Int, at: Int) {
  require whole >= 0, least >= 0, 0 <= at < parts.size
  require every part in parts { part > 0 }
  require every i in 1..parts.size { parts[i - 1] <= parts[i] }
  require whole * parts[0] >= least * parts.sum()
  claim share_at(whole, parts, at) >= least
  claim left_at(whole, parts, at) * parts[at] >= least * pool_from(parts, at)

  if at > 0 {
    keeps_the_minimum(whole, parts, least, at - 1)
    enough_is_left(
      left_at(whole, parts, at - 1),
      parts[at - 1],
      parts[at],
      pool_from(parts, at),
      least,
    )
  }

  rounds_to_enough(left_at(whole, parts, at), parts[at], pool_from(parts, at), least)
}

proof fn enough_is_left(whole: Int, part: Int, next: Int, rest: Int, least: Int) {
  require 0 < part <= next <= rest, least >= 0, whole * part >= least * (part + rest)
  claim (whole - nearest(whole, part, part + rest)) * next >= least * rest
}

proof fn rounds_to_enough(whole: Int, part: Int, pool: Int, least: Int) {
  require pool > 0, least >= 0, whole * part >= least * pool
  claim nearest(whole, part, pool) >= least
}

// Whether `share` is within `halves` / 2 of the exact share, which is `whole * part / total`.
pub spec fn is_within(halves: Int, share: Int, whole: Int, part: Int, total: Int) -> Bool {
  -halves * total <= 2 * (share * total - whole * part) <= halves * total
}

// A share is off by at most a half for its own rounding, and a half for each one before it.
pub proof fn stays_close(whole: Int, parts: [Int], at: Int) {
  require whole >= 0, 0 <= at < parts.size
  require every part in parts { part > 0 }
  claim is_within(at + 1, share_at(whole, parts, at), whole, parts[at], parts.sum())
  claim is_within(
    at + 1,
    left_at(whole, parts, at + 1),
    whole,
    pool_from(parts, at + 1),
    parts.sum(),
  )

  if at > 0 {
    stays_close(whole, parts, at - 1)
    a_larger_whole_never_gives_less(whole, whole, parts, at - 1)
  }

  drifts_by_a_half(
    at,
    left_at(whole, parts, at),
    whole,
    parts[at],
    pool_from(parts, at),
    parts.sum(),
  )
}

proof fn drifts_by_a_half(halves: Int, left: Int, whole: Int, part: Int, pool: Int, total: Int) {
  require halves >= 0,
    left >= 0,
    0 < part <= pool,
    total > 0,
    is_within(halves, left, whole, pool, total)
  claim is_within(halves + 1, nearest(left, part, pool), whole, part, total)
  claim is_within(halves + 1, left - nearest(left, part, pool), whole, pool - part, total)

  share = nearest(left, part, pool)
  errors_add_up(halves, share, left, whole, part, pool, total)                // for this part
  errors_add_up(halves, left - share, left, whole, pool - part, pool, total)  // for the others
}

proof fn errors_add_up(
  halves: Int,
  share: Int,
  left: Int,
  whole: Int,
  part: Int,
  pool: Int,
  total: Int,
) {
  require halves >= 0, 0 <= part <= pool, pool > 0, total > 0
  require is_within(halves, left, whole, pool, total), is_within(1, share, left, part, pool)
  claim is_within(halves + 1, share, whole, part, total)

  // The share's error is its own rounding, plus its part of the error in what was left.
  prove (share * total - whole * part) * pool
    == (share * pool - left * part) * total + (left * total - whole * pool) * part
}
