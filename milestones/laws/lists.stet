// Lemmas on filtering any list, which std doesn't have.
part of replay

proof fn filters_commute<T: Exact>(xs: [T], one: fn(T) -> Bool, other: fn(T) -> Bool) {
  decreases xs.size
  claim identical(xs.filter(one).filter(other), xs.filter(other).filter(one))

  if xs.size > 0 { filters_commute(xs[..xs.size - 1], one, other) }
}

proof fn narrower_filter_wins<T: Exact>(xs: [T], wide: fn(T) -> Bool, narrow: fn(T) -> Bool) {
  decreases xs.size
  require every x in xs { wide(x) or not narrow(x) }
  claim identical(xs.filter(wide).filter(narrow), xs.filter(narrow))

  if xs.size > 0 { narrower_filter_wins(xs[..xs.size - 1], wide, narrow) }
}

proof fn filters_agree<T: Exact>(xs: [T], ys: [T], passes: fn(T) -> Bool) {
  decreases xs.size
  require xs.size == ys.size
  require every at, x in xs { identical(x, ys[at]) or not (passes(x) or passes(ys[at])) }
  claim identical(xs.filter(passes), ys.filter(passes))

  if xs.size > 0 { filters_agree(xs[..xs.size - 1], ys[..ys.size - 1], passes) }
}
