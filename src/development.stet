// The temperatures that insects develop at.

pub type Celsius = Decimal(1) where -20 <= it <= 60
