// Facts about lists that the proofs share.

// If each item is related to every later one, that's still so after some are removed.
pub proof fn filter_keeps_order<T: Exact>(
  xs: [T],
  keep: fn(T) -> Bool,
  precedes: fn(T, T) -> Bool,
) {
  require every i in 0..xs.size {
    every j in i + 1..xs.size { precedes(xs[i], xs[j]) }
  }

  claim every i in 0..xs.filter(keep).size {
    every j in i + 1..xs.filter(keep).size { precedes(xs.filter(keep)[i], xs.filter(keep)[j]) }
  }

  if xs.last() is some(last) {
    spec rest = xs[..xs.size - 1]
    filter_keeps_order(rest, keep, precedes)
  }
}
