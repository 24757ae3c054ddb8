// Why padding a number with zeros leaves its value.
part of numbers

proof fn zeros_add_nothing(count: Int, digits: [u8]) {
  claim value_of_digits(repeated_byte('0', count) + digits, 10) == value_of_digits(digits, 10)
}
