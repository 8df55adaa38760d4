// Short ways to write the values that tests need.
import time { Date }
import ./records { Order }
import ./target { Target }

pub fn goal(text: Str) -> Target { Target.read(text) else panic("not a target") }

pub fn day(text: Str) -> Date { Date.parse(text) else panic("not a date") }

pub fn unshipped(due: Str) -> Order { Order { placed: day("2026-01-01"), ship_by: day(due) } }

pub fn shipped(due: Str, on: Str) -> Order { Order { ..unshipped(due), shipped: day(on) } }
