// Values for the tests that call the modules directly.
import ./version { Number, Version }

// Every version has the same prices, so only the numbers tell them apart.
pub fn numbered(number: Number) -> Version { Version { number, checksum: "0123456789abcdef" } }
