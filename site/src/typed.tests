import ./money { digits }

test "a count can be a sum, with rolls in it" {
  expect read_count("17", :usd_20_bill) == 17
  expect read_count(" 40 + 13 ", :usd_1_bill) == 53
  expect read_count("2r+5", :usd_25_cent) == 85
  expect read_count("1 R +", :usd_10_cent) == 50
  expect read_count("3b", :gbp_1_coin) == 60
}

test "a count is a whole number of pieces" {
  text = each("", "+", "-1", "1.5", "1 2", "x", "r", "1++2", "100000", "99999999999999999999r")
  expect read_count(text, :usd_25_cent) is none
}

test "bills don't come in rolls" { expect read_count("2r", :usd_1_bill) is none }

test "an amount can be written in the usual ways" {
  expect ["12", "12.", "12.5", "12,5", ".05", "$ 12.50"].map(read_amount)
    == [some(1200), 1200, 1250, 1250, 5, 1250]
  expect ["1,234", "1,234.56", "1.234,56", "10 + 2.50"].map(read_amount)
    == [some(123_400), 123_456, 123_456, 1250]
}

test "an amount that could be a slip isn't guessed at" {
  text =
    each("", ".", "12.505", "1,23,4", "1,2345", "1.2.3", ",500", "1 2", "--1", "1e3", "10000000")
  expect read_net_amount(text) is none
}

test "only a net amount can be negative" {
  expect read_net_amount("-4.20") == -420 and read_amount("-4.20") is none
}

test "a minus goes before or after the symbol" {
  expect read_net_amount(each("-$4.20", "$-4.20", "− £ 4.20", "-4,20 €")) == -420
}

test "every amount reads back as it's shown" (cents: NetAmount) {
  expect read_net_amount(digits(cents)) == cents
}

test "a symbol or a comma in the wrong place doesn't make an amount far larger" {
  expect read_amount(each("12€50", "$5$10", "0,500", "1234,567")) is none
}

// The slow model: every way to write an amount, without a sign, spaces or zeros at the front.
fn spellings(cents: Amount) -> List<Text> {
  (whole, fraction) = (cents / 100, (cents % 100).zero_pad(2))
  var numbers = List<Text>()
  for (mark, separator) in [(".", ","), (",", ".")] {
    var starts: List<Text> = ["{whole}", whole.with_commas().replace(",", separator)]
    if whole == 0 { starts.push("") }
    var ends: List<Text> = ["{mark}{fraction}"]
    if cents % 10 == 0 { ends.push("{mark}{cents % 100 / 10}") }
    if cents % 100 == 0 { ends.push(mark) }

    // With no comma after it, "12.505" is taken for a slip and not for thousands.
    if cents % 100 == 0 and separator == "," { ends.push("") }
    numbers += starts.flat_map(start => ends.map(end => start + end))
  }

  numbers
    .filter(number => number.bytes.any(c => c.is_digit()))
    .flat_map(number => [number, "€{number}", "{number}€"])
}

test "every way to write an amount is read" (cents: Amount) {
  for text in spellings(cents) { expect read_amount(text) == cents }
}

test "whatever is read as an amount is a way to write that amount" {
  var texts: List<Text> = [""]
  for _ in 0..5 {
    texts = texts.flat_map(text => ["0", "12", "345", ",", ".", "€"].map(key => text + key))
    expect texts.first_where(text => is_misread(text)) is none
  }
}

fn is_misread(text: Str) -> Bool {
  read_amount(text) is some(cents) and not spellings(cents).any(it => is_padded(text, it))
}

// Whether `text` is the spelling, perhaps with zeros before its first digit.
fn is_padded(text: Str, spelling: Str) -> Bool {
  number = spelling.strip_prefix("€") else spelling
  symbol = if number == spelling { "" } else { "€" }
  ["", "0", "00", "000", "0000"].any(zeros => text == "{symbol}{zeros}{number}")
}
