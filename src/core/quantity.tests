fn amount_of(text: Str) -> Amount {
  (Quantity.read(text) else panic("that's a quantity")).amount()
}

expect Measure.volume.show(amount_of("1 us_gal")) == "3.785411784 l"
expect Measure.volume.show(amount_of("1 us_fl_oz")) == "0.0295735295625 l"
expect Measure.volume.show(amount_of("1000000 imp_gal")) == "4546090 l"
expect Measure.volume.show(amount_of("200L")) == "200 l"
expect Measure.mass.show(amount_of("12 oz")) == "0.3401942775 kg"
expect Measure.mass.show(0) == "0 kg"

expect amount_of("0.1 l") + amount_of("0.2 l") == amount_of("300 ml")
expect amount_of("1 us_fl_oz") * 128 == amount_of("1 us_gal")

test "the smallest share of the smallest size keeps every digit" {
  speck = Quantity { value: 0.000001, unit: :us_fl_oz }
  expect Measure.volume.show(speck.percent(1)) == "0.000000000295735295625 l"
}

test "a size that's unclear, out of range or would need rounding is refused" {
  text = each("", "5", "l", "5 gal", "-1 l", "1000001 l", "0.0000001 l", "1e3 l", "1,5 l", "5é l")
  expect Quantity.read(text) is none
}

test "a quantity reads back as it was written" (quantity: Quantity) {
  expect Quantity.read("{quantity}") == quantity
}
