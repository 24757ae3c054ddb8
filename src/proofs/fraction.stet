// Why fractions that are the same number stay so under arithmetic.
part of fraction

pub proof fn same_is_transitive(a: Fraction, b: Fraction, c: Fraction) {
  claim if a.is_same(b) and b.is_same(c) { a.is_same(c) }
}

// A running sum stays right if it skips the terms that are zero, and is reduced after the others.
pub proof fn adds_a_term(before: Fraction, expected: Fraction, term: Fraction, after: Fraction) {
  require before.is_same(expected)
  require after.is_same(before.plus(term)) or (term.above == 0 and after == before)
  claim after.is_same(expected.plus(term))
}

pub proof fn times_keeps_same(a: Fraction, b: Fraction, factor: Fraction) {
  require a.is_same(b)
  claim a.times(factor).is_same(b.times(factor))
}

pub proof fn over_undoes_times(product: Fraction, a: Fraction, factor: Fraction, scale: Fraction) {
  require factor.above > 0, product.is_same(a.times(factor).times(scale))
  claim product.over(factor).is_same(a.times(scale))
}

// A scaled sum stays scaled when a share of a scaled term is added to it.
pub proof fn scales_a_term(
  sum: Fraction,
  scaled_sum: Fraction,
  term: Fraction,
  scaled_term: Fraction,
  share: Fraction,
  scale: Fraction,
) {
  require scaled_sum.is_same(sum.times(scale)), scaled_term.is_same(term.times(scale))
  claim scaled_sum.plus(scaled_term.times(share)).is_same(sum.plus(term.times(share)).times(scale))
}
