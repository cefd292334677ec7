// Values that several modules' tests share.
import time { Date }
import ./term { Term }

pub fn day(text: Str) -> Date { Date.read(text) else panic("not a date: {text}") }

pub fn days(from: Str, through: Str) -> Term { Term { from: day(from), through: day(through) } }
