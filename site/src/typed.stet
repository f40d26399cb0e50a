// Reads counts and amounts as a shopkeeper types them. Each can be a sum, such as "40 + 13".
import ./money { Amount, Count, NetAmount, Piece }

// A coin's count may include full rolls, so "2r + 5" quarters are 85.
pub fn read_count(text: Str, piece: Piece) -> Count? {
  Count.of(try add_up(text, term => read_pieces(term, piece)))
}

pub fn read_net_amount(text: Str) -> NetAmount? { NetAmount.of(try add_up(text, read_cents)) }

pub fn read_amount(text: Str) -> Amount? { Amount.of(try add_up(text, read_cents)) }

// A "+" at the end is allowed, since it's there whenever a sum is half typed.
fn add_up(text: Str, read_term: fn(Str) -> Int?) -> Int? {
  trimmed = text.trim()
  var sum = 0
  for term in (trimmed.strip_suffix("+") else trimmed).split('+') {
    sum = try sum.checked_add(try read_term(term.trim()))
  }

  sum
}

fn read_pieces(term: Str, piece: Piece) -> Int? {
  lower = term.lower_ascii()
  if not piece.is_bill() and (lower.strip_suffix("r") else lower.strip_suffix("b")) is some(rolls) {
    return (try rolls.trim().parse_digits(10)).checked_mul(piece.pack_size())
  }

  term.parse_digits(10)
}

fn read_cents(term: Str) -> Int? {
  plain = term.replace("−", "-").replace("€", "$").replace("£", "$")
  signed = without_symbol(plain)
  if signed.strip_prefix("-") is some(rest) {
    return -(try read_unsigned(without_symbol(rest.trim())))
  }

  read_unsigned(signed)
}

// A symbol only goes at either end. To drop the one in "12$50" would make it a hundred times more.
fn without_symbol(text: Str) -> Str {
  (text.strip_prefix("$") else text.strip_suffix("$") else text).trim()
}

// A comma is a decimal mark if at most two digits follow it, as in "12,50". Three digits after a
// point, as in "12.505", are more likely a slip of the finger than thousands, and aren't read.
fn read_unsigned(text: Str) -> Int? {
  if text.cut_last(',') is (whole, some(cents)) and cents.size <= 2 and not cents.has('.') {
    return join_parts(whole, '.', cents)
  }

  (whole, cents) = text.cut('.')
  join_parts(whole, ',', cents else "")
}

fn join_parts(whole: Str, separator: u8, cents: Str) -> Int? {
  groups = whole.split(separator).list()
  if groups.size > 1 and not are_thousands(groups) { return none }
  if cents.size > 2 or (whole.is_empty() and cents.is_empty()) { return none }
  "{groups.join("")}{cents.pad_end(2, fill: '0')}".parse_digits(10)
}

fn are_thousands(groups: [Str]) -> Bool {
  1 <= groups[0].size <= 3
    and not groups[0].starts_with("0")
    and groups[1..].all(group => group.size == 3)
}
