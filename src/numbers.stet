// Reads the numbers in the records and the rules.

// Reads a number that has only digits, so that 1.8 metres can't pass for a depth.
pub fn whole_number(text: Str) -> Int? {
  claim (result is not none)
    == (text.size > 0
      and (every byte in text.bytes { byte.is_digit() })
      and value_of_digits(text, 10) <= Int.max_value())
  claim if result is some(number) { number == value_of_digits(text, 10) }

  Int.of(try text.to_u64())
}
