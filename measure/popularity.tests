test "the skew is found from its exact collision chance" {
  skew = each(0.0, 0.3, 0.5, 1.0, 1.7, 4.0)
  weights = List.filled_by(each(2, 100, 5000), i => 1.0 / F64(i + 1).pow(skew))
  total = weights.sum()
  expect skew_for(weights.sum(weight => (weight / total).powi(2)), weights.size) == skew
}
