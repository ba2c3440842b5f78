// Writes the model's integers as people read them. Each `put` function writes at a position, and
// returns where it ended. It may overwrite bytes beyond that, within `number_room` of the position.
import ./model { Verdict }

pub const number_room = 32

// Up to four bytes of a number's text, with the first one lowest.
data Digits { bytes: u32, size: u8 }

fn digits_of(text: Str) -> Digits {
  Digits { bytes: u32(text.bytes.load_le64_padded()), size: u8(text.size) }
}

inline fn put_digits(edit out: [u8], at: Size, text: Digits) -> Size {
  out.store_le32(at, text.bytes)
  at + text.size
}

// The decimal places of fewer than a thousand thousandths, with their point.
pub fn fraction(count: Int) -> Text {
  if count == 0 { "" } else { ".{count.zero_pad(3)}".trim_end_chars("0") }
}

pub const four_digits: List<u32> = List.filled_by(10_000, n => digits_of(n.zero_pad(4)).bytes)
const fractions: List<Digits> = List.filled_by(1000, n => digits_of(fraction(n)))

fn put_large(edit out: [u8], at: Size, number: u64) -> Size {
  end = put_whole(edit out, at, number / 10_000)
  put_digits(edit out, end, Digits { bytes: four_digits[Int(number % 10_000)], size: 4 })
}

pub inline fn put_whole(edit out: [u8], at: Size, number: u64) -> Size {
  if number >= 10_000 { return put_large(edit out, at, number) }
  digits = four_digits[Int(number)]
  zeros = (((digits & 0x0f0f_0f0f) | 0x0100_0000).trailing_zeros() / 8) & 3
  put_digits(edit out, at, Digits { bytes: digits >> (zeros * 8), size: u8(4 - zeros) })
}

// A rate as requests per second, or microseconds as milliseconds. Nothing is rounded.
pub inline fn put_thousandths(edit out: [u8], at: Size, count: u64) -> Size {
  end = put_whole(edit out, at, count / 1000)
  put_digits(edit out, end, fractions[Int(count % 1000)])
}

pub inline fn put_tenths(edit out: [u8], at: Size, count: i128) -> Size {
  require count >= 0

  small = u64.of(count) else return put_text(edit out, at, "{count / 10}.{count % 10}")
  end = put_whole(edit out, at, small / 10)
  put_digits(edit out, end, Digits { bytes: '.' | (('0' + u32(small % 10)) << 8), size: 2 })
}

pub inline fn put_text(edit out: [u8], at: Size, text: [u8]) -> Size {
  out[at..at + text.size].copy_from(text)
  at + text.size
}

// Tenths of a percent, rounded down so that a shift of less than everything never shows as 100%.
pub fn permille_down(part: Int, whole: Int) -> Int {
  require part >= 0, whole > 0

  Int(i128(part) * 1000 / whole)
}

// Tenths of a percent, rounded up so that a server never looks less busy than it is. Under --try,
// that can be too large for an Int.
pub fn permille_up(part: i128, whole: Int) -> i128 {
  require part >= 0, whole > 0

  (part * 1000 + whole - 1) / whole
}

table limit_names(load: Bool, delay: Bool, memory: Bool) -> Str {
  false | false | false => ""
  true  | false | false => "load"
  false | true  | false => "delay"
  false | false | true  => "memory"
  true  | true  | false => "load+delay"
  true  | false | true  => "load+memory"
  false | true  | true  => "delay+memory"
  true  | true  | true  => "load+delay+memory"
}

pub fn limits_passed(verdict: Verdict) -> Str {
  limit_names(verdict.load, verdict.delay, verdict.memory)
}
