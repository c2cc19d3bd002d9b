test "marks, spaces, case and leading zeros don't tell names apart" {
  expect likeness_of(each("A1", "A 1", "a-01", "A/001.", "A\u{a0}1", "#a_1")) == "a1"
  expect likeness_of("Nord-Öst 02") == likeness_of("NORDÖST2")
}

test "other letters and digits do, in any script" {
  expect likeness_of(each("A10", "É1", "A", "A1b", "1A", "A1墓", "A1\u{662}")) != "a1"
}

test "zeros come off each run before the runs are joined, and a run of zeros keeps one" {
  expect likeness_of("01-011") == "111"
  expect likeness_of("1-00") == "10"
  expect likeness_of("A0-1") == "a01"
  expect likeness_of("00100") == "100"
  expect likeness_of("000") == "0"
  expect likeness_of("\u{660}\u{661}") == "\u{660}\u{661}"  // Only 0 to 9 make a run.
}

test "an accent counts, however it was typed" {
  expect likeness_of(each("É1", "é 1", "E\u{301}-01")) == "é1"
}

test "no invisible character tells names apart" {
  for code in 0..=0x10ffff {
    char = Char.of(u32(code)) else continue
    if unicode.is_default_ignorable(char) { expect likeness_of("{char}A{char}1{char}") == "a1" }
  }
}

fn every_char() -> List<Char> {
  List.filled_by(0x110000, code => u32(code)).filter_map(code => Char.of(code))
}

test "a character is ignored if it can't be seen, is a space if it's white, and otherwise counts" {
  (joined, spaced) = (key_of("AÉ1"), key_of("AÉ 1"))
  expect joined != spaced
  for char in every_char() {
    if char.is_space() {
      expect key_of("{char}\u{200b}{char}AÉ{char}\u{200b} 1{char}\u{200b}") == spaced
    } else if unicode.is_default_ignorable(char) or unicode.category(char) is :control {
      expect key_of("{char} A{char}E{char}\u{301}{char}1 {char}") == joined
    } else {
      key = key_of("AÉ{char}1")
      expect key != joined and key != spaced
    }
  }
}

test "likeness starts from the name without its invisible characters" {
  expect likeness_of("A1\u{200b}05") == "a105"
  expect likeness_of("A1\u{a0}05") == "a15"
}

test "a name is the same grave in any case, however its accents are typed" {
  for char in every_char().filter(char => unicode.is_printable(char)) {
    name = "a{char}1"
    for other in [unicode.upper(name), unicode.lower(name), unicode.nfd(name)] {
      if other != name { expect key_of(other) == key_of(name) }
    }
  }
}

test "i, I, ı and İ are one letter, and any accent counts but a dot above them" {
  letter = each("i", "I", "ı", "İ", "I\u{307}", "i\u{307}", "I\u{200b}\u{307}")
  expect key_of("{letter}1") == "i1"
  for code in 0x300..0x370 {
    mark = Char.of(u32(code)) else panic("these are the combining accents")
    if unicode.is_default_ignorable(mark) { continue }
    expect key_of("{letter}{mark}") == key_of("i{mark}")
    expect (key_of("{letter}{mark}") == "i") == (mark == '\u{307}')
    expect key_of("{letter}z{mark}") != "iz"
  }
}
