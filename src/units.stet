// The units that the library and its caller share.

// A time, in whole minutes since the start of 1970 (UTC).
pub type Minute = Int

// Degrees Celsius. C counts in tenths, so 215 is 21.5 degrees.
pub type Celsius = Decimal(1)

// A percentage. C counts in tenths, so 850 is 85%.
pub type Percent = Decimal(1)

// A temperature outside this range comes from a broken sensor or a slip of the pen.
pub type Temperature = Celsius where -100 <= it <= 150

// Outdoor air is never at 0%. A dead sensor is, and would make any steel look dry.
pub type Humidity = Percent where 0 < it <= 100

// Times go about 19,000 years each way, so that no difference between two can overflow.
pub const end_of_time = 10_000_000_000
pub type Time = Minute where -end_of_time <= it <= end_of_time

// In minutes, up to a year.
pub type JobLength = Int where 1 <= it <= 525_600
