// The units that light is measured in. A form shows the message that follows each `where`.

// Direct summer sun is about 120,000 lux, so anything above this limit is a slip of the finger.
pub type Lux = Int where 1 <= it <= 150_000, "Enter a whole number of lux, from 1 to 150,000."

pub type LuxHours = Int
  where 0 <= it <= 100_000_000, "Enter a whole number of lux-hours, up to 100,000,000."
