test "each doubling has four bands" {
  for number in 1..20_000 {
    expect band_of(number) == (4.0 * F64(number).log2()).to_int()
  }

  expect band_of(1 << 56) == 4 * 56
}
