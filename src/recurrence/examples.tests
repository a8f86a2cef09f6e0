// Short ways for tests to write values.
import time { Date }
import ./season { Season }

pub fn date(text: Str) -> Date { Date.parse(text) else panic("a test has a bad date") }

pub fn season_of(text: Str) -> Season { Season.read(text) else panic("a test has a bad season") }
