// An exact fraction, as Python's fractions module hands it over.
import big

pub data Ratio { numerator: big.Integer, denominator: big.Integer }
  where not denominator.negative and not denominator.is_zero()

pub type Thousandths = Decimal(3)

pub fn Ratio.new(numerator: Int, denominator: Int) -> Ratio {
  require denominator > 0

  Ratio {
    numerator: big.Integer.from_int(numerator),
    denominator: big.Integer.from_int(denominator),
  }
}

// Rounding is always down, so that a score just under the threshold isn't shown as reaching it.
pub fn Ratio.rounded_down(self) -> Thousandths {
  claim result.units * @denominator.value() <= @numerator.value() * 1000
  claim @numerator.value() * 1000 < (result.units + 1) * @denominator.value()

  division =
    @numerator.mul_int(1000).div_rem_floor(@denominator) else panic("a denominator is above zero")
  Thousandths.units(division.quotient.to_int() else panic("scores and costs are small"))
}

pub fn Ratio.exact_text(self) -> Text {
  if @denominator == big.Integer.from_int(1) { return "{@numerator}" }
  "{@numerator}/{@denominator}"
}
