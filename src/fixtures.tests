// Short ways to write the values that tests need.
import time { Date }
import ./target { Target }

pub fn goal(text: Str) -> Target { Target.read(text) else panic("not a target") }

pub fn day(text: Str) -> Date { Date.parse(text) else panic("not a date") }
