import decimal { Unbounded }

fn amount_of(text: Str) -> Amount {
  (Quantity.read(text) else panic("that's a quantity")).amount()
}

expect Measure.volume.show(amount_of("1 us_gal")) == "3.785411784 l"
expect Measure.volume.show(amount_of("1 us_fl_oz")) == "0.0295735295625 l"
expect Measure.volume.show(amount_of("1000000 imp_gal")) == "4546090 l"
expect Measure.volume.show(amount_of("200L")) == "200 l"
expect Measure.mass.show(amount_of("12 oz")) == "0.3401942775 kg"
expect Measure.mass.show(0) == "0 kg"

expect amount_of("0.1 l") + amount_of("0.2 l") == amount_of("300 ml")
expect amount_of("1 us_fl_oz") * 128 == amount_of("1 us_gal")

test "the smallest share of the smallest size keeps every digit" {
  speck = Quantity { value: 0.000001, unit: :us_fl_oz }
  expect Measure.volume.show(speck.percent(1)) == "0.000000000295735295625 l"
}

test "a size that's unclear, out of range or would need rounding is refused" {
  text = each("", "5", "l", "5 gal", "-1 l", "1000001 l", "0.0000001 l", "1e3 l", "1,5 l", "5é l")
  expect Quantity.read(text) is none
}

test "a quantity reads back as it was written" (quantity: Quantity) {
  expect Quantity.read("{quantity}") == quantity
}

// Sizes and limits are saved as this text, and dropping its zeros isn't proved.
test "a quantity reads back wherever its zeros are" {
  for unit in Unit.all {
    for pattern in 0..1 << 12 {
      units = try pattern.to_radix(2, 1).replace("1", "7").to_int()
      quantity = Quantity { value: try Value.of(Number.units(units)), unit }
      expect Quantity.read("{quantity}") == quantity
    }
  }
}

test "a size may be spelled in several ways" {
  text = each("0.5 l", ".5l", "+0.5 L", " 000.5  l", "0.500000000 l", "500. ml")
  expect Measure.volume.show(amount_of(text)) == "0.5 l"
}

// As conversion tables print them.
table published(unit: Unit) -> (Str, Str) {
  :ml        => ("0.001", "l")
  :l         => ("1", "l")
  :us_fl_oz  => ("0.0295735295625", "l")
  :us_pt     => ("0.473176473", "l")
  :us_qt     => ("0.946352946", "l")
  :us_gal    => ("3.785411784", "l")
  :imp_fl_oz => ("0.0284130625", "l")
  :imp_pt    => ("0.56826125", "l")
  :imp_qt    => ("1.1365225", "l")
  :imp_gal   => ("4.54609", "l")
  :g         => ("0.001", "kg")
  :kg        => ("1", "kg")
  :oz        => ("0.028349523125", "kg")
  :lb        => ("0.45359237", "kg")
}

type SixDigits = Int where 0 <= it <= 999_999

test "a size that's typed, saved, counted and printed agrees with long multiplication" (
  whole: SixDigits,
  millionths: SixDigits,
  percent: Percent,
  count: u16,
) {
  typed = "{whole}.{millionths.zero_pad(6)}"
  for unit in Unit.all {
    (factor, base) = published(unit)
    var digits: i128 = 1, places = 0
    for term in [typed[..], factor, "{percent}", "0.01", "{count}"] {
      digits *= try term.replace(".", "").to_int()
      places += term.cut('.').1?.size else 0
    }

    saved = "{try Quantity.read("{typed} {unit.name}")}"
    printed = unit.measure.show((try Quantity.read(saved)).times(count).percent(percent))
    expect Unbounded.read(try printed.strip_suffix(" {base}"))
      == try Unbounded.read("{digits}e-{places}")
  }
}
