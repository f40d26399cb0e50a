// The cells of a shift that are typed in directly.
import ./money { Piece, digits }
import ./shift { Shift }
import ./typed { read_amount, read_count, read_net_amount }

pub type Field =
  | count(Piece)
  | opening
  | register_cash
  | from_courier
  | to_courier
  | register_card
  | to_leave

pub fn Field.title(self) -> Text {
  match self {
    :count(piece) => piece.plural()
    :opening => "Opened with"
    :register_cash => "Register cash sales"
    :from_courier => "From the courier"
    :to_courier => "To the courier"
    :register_card => "Register card sales"
    :to_leave => "Leave in the drawer"
  }
}

pub fn Field.text_in(self, shift: Shift) -> Text {
  match self {
    :count(piece) => shift.counts.get(piece).map(count => "{count}") else ""
    :opening => digits(shift.opening)
    :register_cash => shift.register_cash.map(digits) else ""
    :from_courier => digits_unless_zero(shift.from_courier)
    :to_courier => digits_unless_zero(shift.to_courier)
    :register_card => shift.register_card.map(digits) else ""
    :to_leave => digits(shift.to_leave)
  }
}

fn digits_unless_zero(cents: Int) -> Text {
  if cents == 0 { "" } else { digits(cents) }
}

// The shift with `text` in this field, or none if the text can't be read.
pub fn Field.entered(self, take shift: Shift, text: Str) -> Shift? {
  claim if result is some(after) { @is_all_that_differs(old shift, after) }
  claim (result is none) == (not text.is_blank() and @reading(text) is none)
  claim if result is some(after) { @number_in(after) == @reading(text) }

  is_blank = text.is_blank()
  match self {
    :count(piece) =>
      shift.set_count(piece, if is_blank { none } else { try read_count(text, piece) })
    :opening => shift.opening = if is_blank { 0 } else { try read_amount(text) }
    :register_cash => shift.register_cash = if is_blank { none } else { try read_net_amount(text) }
    :from_courier => shift.from_courier = if is_blank { 0 } else { try read_amount(text) }
    :to_courier => shift.to_courier = if is_blank { 0 } else { try read_amount(text) }
    :register_card => shift.register_card = if is_blank { none } else { try read_net_amount(text) }
    :to_leave => shift.to_leave = if is_blank { 0 } else { try read_amount(text) }
  }

  shift
}

// What to tell someone whose text couldn't be read.
pub fn Field.advice(self) -> Str {
  match self {
    :count(piece) if piece.is_bill() => "Type how many there are, such as 14 or 10+4."
    :count(_) => "Type how many there are, such as 14, or 2r+5 for two rolls and five loose."
    :from_courier | :to_courier => "Type an amount with no minus sign, such as 10.50."
    else => "Type an amount, such as 120.50."
  }
}

// The rest of this file is the vocabulary of the claims.

spec fn Field.number_in(self, shift: Shift) -> Int? {
  match self {
    :count(piece) => Int(try shift.counts.get(piece))
    :opening => Int(shift.opening)
    :register_cash => Int(try shift.register_cash)
    :from_courier => Int(shift.from_courier)
    :to_courier => Int(shift.to_courier)
    :register_card => Int(try shift.register_card)
    :to_leave => Int(shift.to_leave)
  }
}

// A blank is no number at all, except in the cells that always have one.
spec fn Field.reading(self, text: Str) -> Int? {
  if text.is_blank() {
    return if self is (:opening | :from_courier | :to_courier | :to_leave) { 0 } else { none }
  }

  match self {
    :count(piece) => Int(try read_count(text, piece))
    :opening | :from_courier | :to_courier | :to_leave => Int(try read_amount(text))
    :register_cash | :register_card => Int(try read_net_amount(text))
  }
}

spec fn Field.is_all_that_differs(self, before: Shift, after: Shift) -> Bool {
  match self {
    :count(piece) => identical(after, Shift { ..before, counts: after.counts })
      and every other: Piece {
        other == piece or after.counts.get(other) == before.counts.get(other)
      }
    :opening => identical(after, Shift { ..before, opening: after.opening })
    :register_cash => identical(after, Shift { ..before, register_cash: after.register_cash })
    :from_courier => identical(after, Shift { ..before, from_courier: after.from_courier })
    :to_courier => identical(after, Shift { ..before, to_courier: after.to_courier })
    :register_card => identical(after, Shift { ..before, register_card: after.register_card })
    :to_leave => identical(after, Shift { ..before, to_leave: after.to_leave })
  }
}
