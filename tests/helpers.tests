// The times, paths and pools that the tests share.

import bytes { Bytes }
import company { Batch, Policy, Pool, Terms }

pub const day = 24h

// Times are counted from the start of 1970, and so is a day's number.
pub fn at(time: Duration) -> Moment { Moment.epoch() + time }

pub fn midnight(day_number: Int) -> Moment { at(day_number * day) }

pub fn noon(day_number: Int) -> Moment { midnight(day_number) + 12h }

pub const acme: List<Text> = ["Acme"]
pub const engineering: List<Text> = ["Engineering", "Acme"]
pub const search: List<Text> = ["Search", "Engineering", "Acme"]
pub const mobile: List<Text> = ["Mobile", "Engineering", "Acme"]
pub const finance: List<Text> = ["Finance", "Acme"]
pub const payroll: List<Text> = ["Payroll", "Finance", "Acme"]
pub const legal: List<Text> = ["Legal", "Acme"]
pub const patents: List<Text> = ["Patents", "Legal", "Acme"]

pub const policy = Policy { min_contributors: 2, wait: 3 * day, interval: day }

pub fn new_pool() -> Pool<Text> { Pool<Text>.new(policy) }

pub fn pool_with(terms: [Terms]) -> Pool<Text> { Pool<Text>.with_terms(policy, terms) }

pub fn restored<T: Owned + Copy + Bytes<bytes.Anywhere>>(saved: [u8]) -> Pool<T> {
  bytes.try_decode<Pool<T>>(saved) else panic("a sound pool was refused")
}

// The pool after it's saved and restored.
pub fn restarted<T: Owned + Copy + Bytes<bytes.Anywhere>>(pool: Pool<T>) -> Pool<T> {
  restored<T>(bytes.encode(pool))
}

// Gives "category: values", with the values sorted.
pub fn describe(batch: Batch<Text>) -> Text {
  "{batch.category.join("/")}: {batch.values.sorted().join(" ")}"
}

// Answers `random_below` with the digits of `way`, so that counting up from 0 tries each way to
// draw once. `way_count` is how many ways there were to answer the calls so far.
pub data Digits { way: Int, way_count: Int = 1 }

pub fn Digits.below(edit self, limit: Int) -> Int {
  digit = @way / @way_count % limit
  @way_count *= limit
  digit
}
