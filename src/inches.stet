// Every length in the program is a whole number of inches. This module reads and writes them the
// way that a carpenter does.

pub const foot = 12

pub fn show(length: Int) -> Text {
  sign = if length < 0 { "-" } else { "" }
  (feet, rest) = (length.abs() / foot, length.abs() % foot)
  if rest == 0 { return "{sign}{feet}'" }
  if feet == 0 { "{sign}{rest}\"" } else { "{sign}{feet}'{rest}\"" }
}

// Reads 12'6", 12'-6", 12'6, 12' or 150". A bare number is in feet.
pub fn parse(text: Str) -> Int? {
  (before, after) = text.cut('\'')
  if after is none and before.strip_suffix("\"") is some(digits) { return number(digits) }
  whole_feet = try (try number(before)).checked_mul(foot)
  rest = (after else "").trim_prefix("-").trim()
  if rest.is_empty() { return whole_feet }
  whole_feet.checked_add(try number(rest.trim_suffix("\"")))
}

fn number(digits: Str) -> Int? {
  if digits.bytes.all(byte => byte.is_digit()) { digits.to_int() } else { none }
}

expect [0, 7, 144, 150, -18].map(length => show(length)).join(" ") == `0' 7" 12' 12'6" -1'6"`

test "a length can be typed in several ways" {
  expect parse(each(`12'6"`, `12'6`, `12'-6"`, `12' 6`, `150"`)) == 150
  expect parse(each("12", "12'")) == 144
}

test "anything else isn't a length" {
  expect parse(each("", "'", `"`, "-3", "12.5", "1'2'3", `6"2`, `1'"`, "999999999999999999"))
    is none
}

test "a length that's shown reads back" (length: u32) { expect parse(show(length)) == Int(length) }
