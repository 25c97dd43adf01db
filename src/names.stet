// Names that people write: those of sites, folders and curators.
import unicode

// Puts a name on one line, with single spaces, and without the characters that XML forbids.
pub fn tidy(name: Str) -> Text {
  unicode
    .split_where(name, c => c.is_space() or is_unwritable(c))
    .filter(word => not word.is_empty())
    .join(" ")
}

fn is_unwritable(c: Char) -> Bool { Int(c) is 0..=0x1f | 0x7f..=0x9f | 0xfffe | 0xffff }

test tidy {
  "  Ann’s\n\t blog\u{a0}" => "Ann’s blog"
  "a\u{0}b\u{1b}\u{ffff}c" => "a b c"
  " "                      => ""
}
