// A number and a unit in a rule, such as "2012.50 °F". Nothing here rounds, so a limit falls in the
// same place whichever units the rule and the recipe use.
import ./exact
import ./units { Quantity, Unit, Working }

must not panic

const max_whole = 65_504
const max_places = 4

// How many of a limit's last place make 1.
const decimal_scale = 10_000

pub type Amount = Int where 0 <= it <= max_whole * decimal_scale

// `digits` is the number as it was written, and `amount` is its value in ten-thousandths.
pub type Limit { pub readonly digits: Text, pub readonly amount: Amount, pub readonly unit: Unit }
  claim spells(@digits, @amount)

pub type BadLimit = bad_number | wrong_unit(Quantity)

BadLimit is Shown {
  fn text(self) -> Text {
    match self {
      :bad_number => "a limit must be an unsigned decimal up to 65504, with at most four places"
      :wrong_unit(quantity) => {
        symbols = Unit.all.filter(unit => unit.quantity == quantity).map(unit => unit.symbol)
        "expected a space and then {symbols.join(" or ")} after the limit's number"
      }
    }
  }
}

pub fn Limit.read(text: Str, quantity: Quantity) -> Limit fails BadLimit {
  claim if succeeds {
    text == result.digits + " " + result.unit.symbol and result.unit.quantity == quantity
  }

  (digits, symbol) = text.cut(' ')
  if runs_into_unit(digits, quantity) { fail :wrong_unit(quantity) }
  amount = read_amount(digits) else fail :bad_number
  for unit in Unit.all {
    if unit.quantity == quantity and unit.symbol == symbol { return Limit { digits, amount, unit } }
  }

  fail :wrong_unit(quantity)
}

// As in "1200°C", where only the space is missing.
fn runs_into_unit(word: Str, quantity: Quantity) -> Bool {
  Unit.all.any(
    unit => unit.quantity == quantity
      and word.strip_suffix(unit.symbol) is some(digits)
      and read_amount(digits) is not none
  )
}

fn read_amount(digits: Str) -> Amount? {
  claim if result is some(amount) { spells(digits, amount) }

  (before, after) = digits.cut('.')
  whole = try before.parse_digits(10)
  if whole > max_whole { return none }

  places = after else return whole * decimal_scale
  if places.size > max_places { return none }
  fraction = try places.parse_digits(10)
  Amount.of(whole * decimal_scale + fraction * 10.pow(max_places - places.size))
}

pub fn Limit.text(self) -> Text { "{@digits} {@unit.symbol}" }

// Positive if the value is above the limit, zero if it's exactly on it, and otherwise negative.
pub fn excess(value: Working, limit: Limit) -> i128 {
  i128(value.ticks) * decimal_scale - limit.level()
}

pub fn Limit.is_below(self, other: Limit) -> Bool { @level() < other.level() }

// The limit in the working unit, in ten-thousandths of a tick. The largest need more than 64 bits.
fn Limit.level(self) -> i128 {
  i128((@amount - @unit.zero * decimal_scale) * @unit.size) * exact.binary_scale
}

// The digits are a decimal with at most four places, whose value is `amount` ten-thousandths.
spec fn spells(digits: [u8], amount: Int) -> Bool {
  (whole, after) = digits.cut('.')
  places = after else return is_number(whole) and amount == 10_000 * value_of_digits(whole, 10)
  fraction = amount - 10_000 * value_of_digits(whole, 10)
  is_number(whole) and is_number(places) and match places.size {
    1 => fraction == 1000 * value_of_digits(places, 10)
    2 => fraction == 100 * value_of_digits(places, 10)
    3 => fraction == 10 * value_of_digits(places, 10)
    4 => fraction == value_of_digits(places, 10)
    else => false
  }
}

spec fn is_number(digits: [u8]) -> Bool {
  digits.size > 0 and every digit in digits { '0' <= digit <= '9' }
}
