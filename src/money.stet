// Amounts in the bricklayer's own currency, whichever that is.
import ./checked

pub type Money = Decimal(2)
pub type Price = Money where it >= 0

pub fn plus(a: Money, b: Money) -> Money { Money.units(checked.plus(a.units, b.units)) }

pub fn times(price: Price, count: Int) -> Money { Money.units(checked.times(price.units, count)) }
