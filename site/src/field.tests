import ./helpers { balanced_shift }

// Escape, and text that can't be read, both restore a cell by typing its old text again.
test "typing a cell's old text puts the shift back" (field: Field, first: u16, second: u16) {
  shift = field.entered(balanced_shift(), each("{first}", "0", "")) else panic("that can be read")
  changed = field.entered(shift, each("{second}", "")) else panic("that can be read")
  expect field.entered(changed, field.text_in(shift)) == shift
}
