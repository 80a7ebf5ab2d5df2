// Values for the tests that need no server.
import time { Date }
import ./certificate { Kilograms, Terms, Weight }

pub fn weight(kilograms: Int) -> Weight {
  Weight.of(Kilograms(kilograms)) else panic("not a weight")
}

// A day of January 2027.
pub fn day(number: Int) -> Date { Date.of(2027, 1, number) else panic("not a day") }

pub fn terms(kilograms: Int, from: Int = 1, until: Int = 31) -> Terms {
  Terms { kilograms: weight(kilograms), valid_from: day(from), valid_until: day(until) }
}
