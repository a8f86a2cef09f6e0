// Short ways for tests to write values.
import time { Date }
import ./interval { Interval }
import ./season { Season }

pub fn date(text: Str) -> Date { Date.parse(text) else panic("a test has a bad date") }

pub fn season_of(text: Str) -> Season { Season.read(text) else panic("a test has a bad season") }

pub fn interval_of(text: Str) -> Interval {
  Interval.read(text) else panic("a test has a bad interval")
}
