// The quantities that the form deals in.

// These bounds are far above any real tank or tanker. They keep the arithmetic from overflowing.
pub type Liters = Int where 0 <= it <= 1_000_000
pub type Millimeters = Int where 0 <= it <= 1_000_000

pub type Celsius = Decimal(1)
pub type Percent = Decimal(2) where 0 <= it <= 100

pub fn liters_text(liters: Int) -> Text { "{liters.with_commas()} L" }

pub fn celsius_text(temperature: Celsius) -> Text { "{temperature} °C" }

expect liters_text(12_500) == "12,500 L"
expect celsius_text(4) == "4.0 °C"
