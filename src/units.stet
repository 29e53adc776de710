// Measurements are exact decimals, so a difference that equals its tolerance is always within it.
// Three places hold 0.254 mm, which is one tip of the commonest rain gauge.
pub type Amount = Decimal(3)

// These ranges are wider than any weather on Earth. They keep out the likes of -999 and 9999, which
// some loggers write when they have no reading.
pub type Celsius = Amount where -95 <= it <= 70
pub type Hectopascals = Amount where 300 <= it <= 1150
pub type Millimeters = Amount where 0 <= it <= 500  // In one reading, which is an hour at most.

// Where the wind comes from, clockwise from north. Both 0 and 360 are north.
pub type Degrees = Amount where 0 <= it <= 360
