import unicode

fn count_as_one(a: Text, b: Text) -> Bool { repeated_name([a, b]) is not none }

// A report shows U+FFFD for each character that's unsafe to print, or leaves it out of a table.
fn says_nothing(c: Char) -> Bool {
  unicode.is_default_ignorable(c) or c.is_unsafe_to_print() or c == '\u{fffd}'
}

// The proofs take `as_seen` on trust, so it's tried on every character that's printed or hidden.
test "names count as one exactly when a reader couldn't tell them apart" {
  for code in 0..=0x10_ffff {
    c = Char.of(u32(code)) else continue
    if not unicode.is_printable(c) and not says_nothing(c) and not c.is_space() { continue }

    name = "north{c}farm"
    expect count_as_one(name, "northfarm") == says_nothing(c)
    expect count_as_one(name, "north farm") == (c.is_space() and not says_nothing(c))
    expect count_as_one("{c}farm{c}", "farm") == (c.is_space() or says_nothing(c))
    expect count_as_one(unicode.nfc(name), unicode.nfd(name))
  }
}

test "an invisible character anywhere in a name doesn't make a new one" (start: Text, end: Text) {
  hidden = each("\u{ad}", "\u{34f}", "\u{200b}", "\u{200e}", "\u{feff}")
  expect count_as_one("{start}{hidden}{end}", unicode.nfc("{start}{end}"))
}
