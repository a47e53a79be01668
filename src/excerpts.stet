// The top of a list, for a report that would be too long to read.

pub type EntryLimit = Int where 1 <= it

// `more` counts the entries that aren't shown.
pub data Excerpt<T> { shown: List<T>, more: Size }

// With no limit, it shows every entry.
pub fn of<T>(take entries: List<T>, top: EntryLimit?) -> Excerpt<T> {
  claim result.shown.size == min(top else (old entries).size, (old entries).size)

  // What's shown is unchanged and in order, and nothing goes uncounted.
  claim identical(result.shown[..], (old entries)[..result.shown.size])
  claim result.shown.size + result.more == (old entries).size

  total = entries.size
  if top is some(limit) { entries.truncate(limit) }
  Excerpt { more: total - entries.size, shown: entries }
}

pub fn whole<T>(take entries: List<T>) -> Excerpt<T> { of(entries, none) }

pub fn Excerpt.map<T, U>(self, change: fn(T) -> U) -> Excerpt<U> {
  Excerpt { shown: @shown.map(change), more: @more }
}
