// Short ways to write the values that tests need.
import ./target { Target }

pub fn goal(text: Str) -> Target { Target.read(text) else panic("not a target") }
