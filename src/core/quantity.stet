// Container sizes and limits as people write them, and the exact amounts that they stand for.
import json { Json }
import sql { Row }

// There's no converting between these, since that would take a density.
pub table Measure | base_unit: Str {
  volume          | "l"
  mass            | "kg"
}

pub Measure is Json
pub Measure is Row

// `size` counts 10^-13 liters or kilograms, of which every unit is a whole number.
pub table Unit | measure: Measure | size: Int {
  ml           | :volume          | 10_000_000_000
  l            | :volume          | 10_000_000_000_000
  us_fl_oz     | :volume          | 295_735_295_625
  us_pt        | :volume          | 4_731_764_730_000
  us_qt        | :volume          | 9_463_529_460_000
  us_gal       | :volume          | 37_854_117_840_000
  imp_fl_oz    | :volume          | 284_130_625_000
  imp_pt       | :volume          | 5_682_612_500_000
  imp_qt       | :volume          | 11_365_225_000_000
  imp_gal      | :volume          | 45_460_900_000_000
  g            | :mass            | 10_000_000_000
  kg           | :mass            | 10_000_000_000_000
  oz           | :mass            | 283_495_231_250
  lb           | :mass            | 4_535_923_700_000
}

pub type Number = Decimal(6)
pub type Value = Number where 0 <= it <= 1_000_000

// A rule may count an open container for more than its size.
pub type Percent = Int where 0 <= it <= 1_000

// It's written as "2.5 l", and the space may be left out.
pub data Quantity { value: Value, unit: Unit }

// A count of 10^-21 liters or kilograms. That's 6 places for a Value, 13 for a Unit and 2 for a
// Percent, so nothing is ever divided.
pub type Amount = i128
const amount_places = 21

pub fn Quantity.percent(self, percent: Percent) -> Amount {
  claim never panics
  claim 0 <= result

  i128(@value.units) * @unit.size * percent
}

pub fn Quantity.amount(self) -> Amount { @percent(100) }

pub Quantity is Shown {
  fn text(self) -> Text { "{@value.text().without_trailing_zeros()} {@unit.name}" }
}

pub Quantity is FromText {
  misfit = "must be a number from 0 to 1000000 with up to 6 places, and a unit, as in 2.5 l"

  fn read(text: Str) -> Quantity? {
    unit_at = try text.bytes.find_where(byte => byte.is_letter())
    number = try Number.read(text[..unit_at].trim())
    Quantity {
      value: try Value.of(number),
      unit: try Unit.from_name(text[unit_at..].lower_ascii()),
    }
  }
}

// Writes every digit of an amount, in liters or kilograms.
pub fn Measure.show(self, amount: Amount) -> Text {
  require amount >= 0

  digits = amount.text().pad_start(amount_places + 1, '0')
  point = digits.size - amount_places
  number = "{digits[..point]}.{digits[point..]}"
  "{number.without_trailing_zeros()} {@base_unit}"
}

// Each unit is what its legal definition says.
claim Unit.l.size == 10.power(13) and Unit.l.size == 1_000 * Unit.ml.size
claim Unit.kg.size == 10.power(13) and Unit.kg.size == 1_000 * Unit.g.size

// A US gallon is 231 cubic inches, and an inch is 2.54 cm.
claim Unit.us_gal.size * 100.power(3) == 231 * 254.power(3) * Unit.ml.size
claim Unit.us_gal.size == 4 * Unit.us_qt.size and Unit.us_qt.size == 2 * Unit.us_pt.size
claim Unit.us_pt.size == 16 * Unit.us_fl_oz.size

claim Unit.imp_gal.size * 100_000 == 454_609 * Unit.l.size
claim Unit.imp_gal.size == 4 * Unit.imp_qt.size and Unit.imp_qt.size == 2 * Unit.imp_pt.size
claim Unit.imp_pt.size == 20 * Unit.imp_fl_oz.size

claim Unit.lb.size * 100_000_000 == 45_359_237 * Unit.kg.size and Unit.lb.size == 16 * Unit.oz.size

pub proof fn nothing_is_rounded(quantity: Quantity, percent: Percent) {
  claim quantity.amount() == quantity.value.units * quantity.unit.size * 100
  claim quantity.percent(percent) * 100 == quantity.amount() * percent
}
