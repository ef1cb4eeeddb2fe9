// Container sizes and limits as people write them, and the exact amounts that they stand for.
import json { Json }
import sql { Row }

// There's no converting between these, since that would take a density.
pub table Measure | base_unit: Str {
  volume          | "l"
  mass            | "kg"
}

pub Measure is Json
pub Measure is Row

// `size` counts 10^-13 liters or kilograms, of which every unit is a whole number.
pub table Unit | measure: Measure | size: Int {
  ml           | :volume          | 10_000_000_000
  l            | :volume          | 10_000_000_000_000
  us_fl_oz     | :volume          | 295_735_295_625
  us_pt        | :volume          | 4_731_764_730_000
  us_qt        | :volume          | 9_463_529_460_000
  us_gal       | :volume          | 37_854_117_840_000
  imp_fl_oz    | :volume          | 284_130_625_000
  imp_pt       | :volume          | 5_682_612_500_000
  imp_qt       | :volume          | 11_365_225_000_000
  imp_gal      | :volume          | 45_460_900_000_000
  g            | :mass            | 10_000_000_000
  kg           | :mass            | 10_000_000_000_000
  oz           | :mass            | 283_495_231_250
  lb           | :mass            | 4_535_923_700_000
}

pub type Number = Decimal(6)
pub type Value = Number where 0 <= it <= 1_000_000

// A rule may count an open container for more than its size.
pub type Percent = Int where 0 <= it <= 1_000

// It's written as "2.5 l", and the space may be left out.
pub data Quantity { value: Value, unit: Unit }

// A count of 10^-21 liters or kilograms. That's 6 places for a Value, 13 for a Unit and 2 for a
// Percent, so nothing is ever divided.
pub type Amount = i128
const amount_places = 21

pub fn Quantity.percent(self, percent: Percent) -> Amount {
  claim never panics
  claim 0 <= result

  i128(@value.units) * @unit.size * percent
}

pub fn Quantity.amount(self) -> Amount { @percent(100) }

// What any containers hold between them when they're full, whatever their sizes. It counts 10^-19
// liters or kilograms, so each Percent of it is a whole Amount.
pub data Bulk { units: i128 } where units >= 0

pub Bulk is StandIn {
  fn stand_in(self) -> i128 { @units }
  fn from_stand_in(take units: i128) -> Bulk? {
    if units >= 0 { Bulk { units } } else { none }
  }
}

pub fn Quantity.times(self, count: Size) -> Bulk { Bulk { units: @percent(1) * count } }

pub fn Bulk.percent(self, percent: Percent) -> Amount { @units * percent }
pub fn Bulk.amount(self) -> Amount { @percent(100) }

pub Quantity is Shown {
  fn text(self) -> Text { "{@value.text().without_trailing_zeros()} {@unit.name}" }
}

pub Quantity is FromText {
  misfit = "must be a number from 0 to 1000000 with up to 6 places, and a unit, as in 2.5 l"

  fn read(text: Str) -> Quantity? {
    // All of the text is used. Number.read refuses a number that it would have to round.
    claim if result is some(quantity) {
      text.slice(0, text.size - quantity.unit.name.size) is some(written)
        and Number.read(written.trim()) == quantity.value
        and text[written.size..].lower_ascii() == quantity.unit.name
    }

    unit_at = try text.bytes.find_where(byte => byte.is_letter())
    number = try Number.read(text[..unit_at].trim())
    Quantity {
      value: try Value.of(number),
      unit: try Unit.from_name(text[unit_at..].lower_ascii()),
    }
  }
}

// Nothing in range is refused, at least when it's written with all six places.
pub proof fn every_size_is_read(quantity: Quantity, text: Str) {
  require text == fixed_point_text(quantity.value.units, 6) + " " + quantity.unit.name
  claim Quantity.read(text) == quantity

  spec number = fixed_point_text(quantity.value.units, 6)
  prove every byte in number { byte == '.' or '0' <= byte <= '9' }
  prove text.bytes.find_where(byte => byte.is_letter()) == number.size + 1
  prove text.bytes[..number.size + 1].trim() == number
  prove text.bytes[number.size + 1..] == quantity.unit.name
}

// It's digits, with or without a point, and is worth exactly this amount.
spec fn spells(number: [u8], amount: Amount) -> Bool {
  point = number.find_or_end('.')
  fraction = number[min(point + 1, number.size)..]
  digits = number[..point] + fraction + repeated_byte('0', amount_places - fraction.size)
  point > 0
    and fraction.size <= amount_places
    and (every byte in digits { '0' <= byte <= '9' })
    and value_of_digits(digits, 10) == amount
}

pub spec fn Measure.is_shown(self, amount: Amount, text: [u8]) -> Bool {
  space = text.size - @base_unit.size - 1
  space >= 0 and spells(text[..space], amount) and text[space..] == " " + @base_unit
}

// Writes every digit of an amount, in liters or kilograms.
pub fn Measure.show(self, amount: Amount) -> Text {
  require amount >= 0
  claim @is_shown(amount, result)

  "{in_decimal(amount)} {@base_unit}"
}

fn in_decimal(amount: Amount) -> Text {
  require amount >= 0
  claim spells(result, amount)

  written = amount.text()
  zeros = max(amount_places + 1 - written.size, 0)
  digits = "0".repeat(zeros) + written
  prove digits == repeated_byte('0', zeros) + decimal(amount)
  proof leading_zeros_add_nothing(decimal(amount), zeros)

  point = digits.size - amount_places
  fraction = digits[point..].trim_end_chars("0")
  prove digits.bytes
    == digits.bytes[..point] + fraction.bytes + repeated_byte('0', amount_places - fraction.size)
  if fraction.is_empty() { digits[..point] } else { "{digits[..point]}.{fraction}" }
}

proof fn leading_zeros_add_nothing(digits: [u8], count: Int) {
  claim value_of_digits(repeated_byte('0', count) + digits, 10) == value_of_digits(digits, 10)
}

// A liter or a kilogram is printed as 1.
claim Quantity { value: 1, unit: :l }.amount() == 10.power(amount_places)
claim Quantity { value: 1, unit: :kg }.amount() == 10.power(amount_places)

// Each unit is what its legal definition says.
claim Unit.l.size == 10.power(13) and Unit.l.size == 1_000 * Unit.ml.size
claim Unit.kg.size == 10.power(13) and Unit.kg.size == 1_000 * Unit.g.size

// A US gallon is 231 cubic inches, and an inch is 2.54 cm.
claim Unit.us_gal.size * 100.power(3) == 231 * 254.power(3) * Unit.ml.size
claim Unit.us_gal.size == 4 * Unit.us_qt.size and Unit.us_qt.size == 2 * Unit.us_pt.size
claim Unit.us_pt.size == 16 * Unit.us_fl_oz.size

claim Unit.imp_gal.size * 100_000 == 454_609 * Unit.l.size
claim Unit.imp_gal.size == 4 * Unit.imp_qt.size and Unit.imp_qt.size == 2 * Unit.imp_pt.size
claim Unit.imp_pt.size == 20 * Unit.imp_fl_oz.size

claim Unit.lb.size * 100_000_000 == 45_359_237 * Unit.kg.size and Unit.lb.size == 16 * Unit.oz.size

pub proof fn nothing_is_rounded(quantity: Quantity, percent: Percent) {
  claim quantity.amount() == quantity.value.units * quantity.unit.size * 100
  claim quantity.percent(percent) * 100 == quantity.amount() * percent
}

pub proof fn a_bulk_is_its_containers(size: Quantity, count: Size, percent: Percent) {
  claim size.times(count).percent(percent) == size.percent(percent) * count
  claim size.times(count).amount() == size.amount() * count
}
