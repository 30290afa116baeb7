// Calls the archive's older availability function, in legacy/availability.py. legacy.py is the
// glue.
import glue
import time

// A first and a last day. The end is none if there isn't one.
pub data Term { start: time.Date, end: time.Date? }

pub port Legacy {
  // Returns a program's one window, given the terms of all its licenses, or none if it has none.
  availability(contracts: [Term]) readonly within forever -> ok(Term?) | failed(glue.LibraryError)
}
