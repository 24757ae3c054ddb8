// The algebra behind comparing ratios by their leading bits, and scaling them to whole numbers.
part of ratio

proof fn leading_bits_settle(a: Fraction, b: Fraction, a_unit: Int, b_unit: Int) {
  require a.above >= 0, b.above >= 0, a_unit > 0, b_unit > 0
  claim if (a.above / a_unit + 1) * (b.below / b_unit + 1)
      <= (b.above / b_unit) * (a.below / a_unit) {
    a.above * b.below < b.above * a.below
  }

  product_is_bounded(a.above, b.below, a_unit, b_unit)
  product_is_bounded(a.below, b.above, a_unit, b_unit)
}

proof fn product_is_bounded(x: Int, y: Int, x_unit: Int, y_unit: Int) {
  require x >= 0, y >= 0, x_unit > 0, y_unit > 0
  claim (x / x_unit) * (y / y_unit) * (x_unit * y_unit) <= x * y
  claim x * y < (x / x_unit + 1) * (y / y_unit + 1) * (x_unit * y_unit)
}

proof fn cancels(whole: Int, ratio: Fraction, scale: Fraction, factor: Int) {
  require factor * ratio.below == scale.above, whole * scale.below == ratio.above * factor
  claim fraction.whole(whole).is_same(ratio.times(scale))
}
