// The one kind of comma that can be meant in two ways. Reading refuses it, and printing avoids it.

const digits = ascii_set("0123456789")

// Whether a comma between these texts would be between a digit and exactly three more. "2,500"
// could be one number or two operands.
pub fn could_group_thousands(before: [u8], after: [u8]) -> Bool {
  before.last() is some(byte) and digits.has(byte) and after.skip(0, digits) == 3
}
