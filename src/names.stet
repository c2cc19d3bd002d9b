// The rules for graves' names: which name no grave, which are one grave, and which are only alike.
import unicode

// White space isn't among these, even if it's a control character.
fn is_invisible(char: Char) -> Bool {
  unicode.is_default_ignorable(char) or (unicode.category(char) is :control and not char.is_space())
}

fn is_mark_or_blank(char: Char) -> Bool {
  unicode.is_punctuation_or_symbol(char) or char.is_space() or is_invisible(char)
}

// A ditto, a dash or a question mark says no more than a blank does.
pub fn names_no_grave(cell: Str) -> Bool { cell.chars.all(is_mark_or_blank) }

// Drops the invisible characters, and then leaves one space between words and none around them.
fn as_seen(name: Str) -> Text {
  var seen = "", is_after_gap = false
  for char in name.chars {
    if char.is_space() {
      is_after_gap = not seen.is_empty()
    } else if not is_invisible(char) {
      if is_after_gap { seen.push(' ') }
      seen.push_char(char)
      is_after_gap = false
    }
  }

  seen
}

// Turkish pairs ı with I, and i with İ. Folding the case leaves ı as it is, and makes İ an i with a
// dot above it. This turns both into i, whatever other accents they have.
fn with_plain_i(take folded: Text) -> Text {
  if folded.is_ascii() { return folded }

  var plain = "", is_on_i = false
  for char in unicode.nfd(folded).chars {
    if unicode.category(char) is not :nonspacing_mark { is_on_i = char is 'i' | 'ı' }
    if is_on_i and char == '\u{307}' { continue }
    plain.push_char(if char == 'ı' { 'i' } else { char })
  }

  unicode.nfc(plain)
}

// Two names are of the same grave if they have the same key. To a proof, this is none only if
// working out the key runs out of memory.
pub fn key_of(name: Str) -> Text? { with_plain_i(unicode.name_key(as_seen(name))) }

pub spec fn is_same_grave(a: Str, b: Str) -> Bool { key_of(a) == key_of(b) }

// Takes the leading zeros off each run of 0 to 9, and then keeps only the letters and digits.
fn bare_form(key: Str) -> Text {
  var bare = ""
  for run in key.char_list().chunks_by(char => char is '0'..='9') {
    start = run.find_where(char => char != '0') else run.size - 1
    for char in run[start..] {
      if unicode.is_letter(char) or unicode.is_digit(char) { bare.push_char(char) }
    }
  }

  bare
}

// Two names are alike if they have the same likeness. It's made from the key, so case is ignored,
// and an accent counts even if it was typed as a mark of its own. It's none only as a key is.
pub fn likeness_of(name: Str) -> Text? { bare_form(try key_of(name)) }

pub spec fn are_alike(a: Str, b: Str) -> Bool { likeness_of(a) == likeness_of(b) }
