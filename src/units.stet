// The quantities that the whole program shares.

pub type Meters = Decimal(3)

// A height above the district's datum. The range covers any lake on Earth.
pub type Level = Meters where -1_000 <= it <= 10_000

pub type CubicMetersPerSecond = Decimal(3)

// The range covers any dam on Earth.
pub type Flow = CubicMetersPerSecond where 0 <= it <= 1_000_000

// A length of time in the site file, of up to a day.
pub type Seconds = Int where 1 <= it <= 86_400

// The name of a station, a gate or an operator. It can stand as one word in a datagram.
pub type Name = Text where is_name(it), "must be 1 to 64 letters, digits, hyphens or underscores"

fn is_name(text: Str) -> Bool {
  1 <= text.size <= 64
    and text.bytes.all(byte => byte is 'a'..='z' | 'A'..='Z' | '0'..='9' | '-' | '_')
}
