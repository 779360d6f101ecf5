// Values that several modules' tests use.
import time { Date }

// Day 0 is Friday, 8 January 2027.
pub fn day(number: Int) -> Date {
  Date.of(2027, 1, 8)?.plus_days(number) else panic("tests stay near 2027")
}
