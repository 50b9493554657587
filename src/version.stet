// The name of one saved price list.
import codec
import json { Json }
import sha256

pub type Number = Int where it >= 1

const checksum_digits = 16
const hex_digits = ascii_set("0123456789abcdef")

// The start of a list's SHA-256, in hex.
pub type Checksum = Text where it.size == checksum_digits and it.bytes.all(b => hex_digits.has(b))

// The number tells two saves of the same prices apart. The checksum tells two lists apart even if
// the numbers start again, as they would after the ledger was restored from a backup.
pub data Version { number: Number, checksum: Checksum }

pub Version is Json

pub fn checksum_of(prices: [u8]) -> Checksum { checksum_from(sha256.sha256(prices)) }

pub fn checksum_from(digest: [u8; 32]) -> Checksum {
  codec.hex(digest).first_bytes(checksum_digits)
}

// This is how files in a branch's folder name a version, as in 17-9f86d081884c7d65.
pub fn Version.label(self) -> Text { "{@number}-{@checksum}" }

pub fn Version.from_label(label: Str) -> Version? {
  (digits, some(checksum)) = label.cut('-') else return none
  number = try Number.of(try digits.to_int())
  found = Version { number, checksum: try Checksum.of(checksum) }
  if found.label() == label { found } else { none }
}

expect checksum_of("test") == "9f86d081884c7d65"

test "a label reads back" (number: Number, prices: List<u8>) {
  saved = Version { number, checksum: checksum_of(prices) }
  expect Version.from_label(saved.label()) == saved
}

test "a version has only one label" {
  number = each("", "0", "07", "+7", "7 ", "99999999999999999999")
  expect Version.from_label("{number}-9f86d081884c7d65") is none
  expect Version.from_label(each("7", "7-", "7-9f86", "7-9F86D081884C7D65")) is none
}
