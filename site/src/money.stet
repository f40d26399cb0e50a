// Currencies, and their coins and bills. All money is counted in whole cents.
import json { Json }

// The limits are far beyond any till. They stop a leaned-on key, and keep every sum in range.
pub const max_amount = 999_999_999
pub const max_count = 99_999

pub type Amount = Int where 0 <= it <= max_amount
pub type NetAmount = Int where -max_amount <= it <= max_amount  // Refunds can make it negative.
pub type Count = Int where 0 <= it <= max_count
pub type Face = Int where 1 <= it <= 50_000

// `roll_name` is what the bank's packet of coins is called.
pub table Currency | label: Str         | symbol: Str | roll_name: Str {
  usd              | "US dollars"       | "$"         | "roll"
  cad              | "Canadian dollars" | "$"         | "roll"
  eur              | "Euros"            | "€"         | "roll"
  gbp              | "Pounds sterling"  | "£"         | "bag"
}

pub Currency is Json

// A coin's number is how many come in one of the bank's rolls.
pub type Form = bill | coin(Face)

// Each currency's pieces run from the largest to the smallest. `usual` is how many of them a new
// shop is advised to open with.
pub table Piece | currency: Currency | face: Face | form: Form | usual: Count | label: Str
    | color: Literal {
  usd_100_bill | :usd | 10_000 | :bill      | 0  | "$100" | "#b4cde0"
  usd_50_bill  | :usd | 5_000  | :bill      | 0  | "$50"  | "#e3c3cd"
  usd_20_bill  | :usd | 2_000  | :bill      | 2  | "$20"  | "#b5d6a7"
  usd_10_bill  | :usd | 1_000  | :bill      | 4  | "$10"  | "#f0d09a"
  usd_5_bill   | :usd | 500    | :bill      | 10 | "$5"   | "#cfc2de"
  usd_2_bill   | :usd | 200    | :bill      | 0  | "$2"   | "#cdd3c0"
  usd_1_bill   | :usd | 100    | :bill      | 45 | "$1"   | "#cfdcc0"
  usd_1_coin   | :usd | 100    | :coin(25)  | 0  | "$1"   | "#e6c76a"
  usd_50_cent  | :usd | 50     | :coin(20)  | 0  | "50¢"  | "#d3d7db"
  usd_25_cent  | :usd | 25     | :coin(40)  | 60 | "25¢"  | "#d3d7db"
  usd_10_cent  | :usd | 10     | :coin(50)  | 70 | "10¢"  | "#d3d7db"
  usd_5_cent   | :usd | 5      | :coin(40)  | 50 | "5¢"   | "#c6c8c4"
  usd_1_cent   | :usd | 1      | :coin(50)  | 50 | "1¢"   | "#e0a57e"

  cad_100_bill | :cad | 10_000 | :bill      | 0  | "$100" | "#dcc49a"
  cad_50_bill  | :cad | 5_000  | :bill      | 0  | "$50"  | "#eeaaa4"
  cad_20_bill  | :cad | 2_000  | :bill      | 2  | "$20"  | "#a9d6b0"
  cad_10_bill  | :cad | 1_000  | :bill      | 3  | "$10"  | "#c9b5e0"
  cad_5_bill   | :cad | 500    | :bill      | 8  | "$5"   | "#a8cdea"
  cad_2_coin   | :cad | 200    | :coin(25)  | 25 | "$2"   | "#dcd5ae"
  cad_1_coin   | :cad | 100    | :coin(25)  | 25 | "$1"   | "#e6c76a"
  cad_25_cent  | :cad | 25     | :coin(40)  | 40 | "25¢"  | "#d3d7db"
  cad_10_cent  | :cad | 10     | :coin(50)  | 30 | "10¢"  | "#d3d7db"
  cad_5_cent   | :cad | 5      | :coin(40)  | 40 | "5¢"   | "#c6c8c4"

  eur_200_bill | :eur | 20_000 | :bill      | 0  | "€200" | "#ecdc92"
  eur_100_bill | :eur | 10_000 | :bill      | 0  | "€100" | "#a9d6b0"
  eur_50_bill  | :eur | 5_000  | :bill      | 0  | "€50"  | "#f2c093"
  eur_20_bill  | :eur | 2_000  | :bill      | 1  | "€20"  | "#a8c4ea"
  eur_10_bill  | :eur | 1_000  | :bill      | 4  | "€10"  | "#eeb0aa"
  eur_5_bill   | :eur | 500    | :bill      | 8  | "€5"   | "#c7d0c8"
  eur_2_coin   | :eur | 200    | :coin(25)  | 25 | "€2"   | "#dcd5ae"
  eur_1_coin   | :eur | 100    | :coin(25)  | 25 | "€1"   | "#dcd5ae"
  eur_50_cent  | :eur | 50     | :coin(40)  | 30 | "50c"  | "#e6c76a"
  eur_20_cent  | :eur | 20     | :coin(40)  | 30 | "20c"  | "#e6c76a"
  eur_10_cent  | :eur | 10     | :coin(40)  | 25 | "10c"  | "#e6c76a"
  eur_5_cent   | :eur | 5      | :coin(50)  | 20 | "5c"   | "#e0a57e"
  eur_2_cent   | :eur | 2      | :coin(50)  | 15 | "2c"   | "#e0a57e"
  eur_1_cent   | :eur | 1      | :coin(50)  | 20 | "1c"   | "#e0a57e"

  gbp_50_bill  | :gbp | 5_000  | :bill      | 0  | "£50"  | "#eeaaa4"
  gbp_20_bill  | :gbp | 2_000  | :bill      | 0  | "£20"  | "#c9b5e0"
  gbp_10_bill  | :gbp | 1_000  | :bill      | 3  | "£10"  | "#f2c093"
  gbp_5_bill   | :gbp | 500    | :bill      | 10 | "£5"   | "#a3d8d6"
  gbp_2_coin   | :gbp | 200    | :coin(10)  | 5  | "£2"   | "#dcd5ae"
  gbp_1_coin   | :gbp | 100    | :coin(20)  | 40 | "£1"   | "#e6c76a"
  gbp_50_pence | :gbp | 50     | :coin(20)  | 20 | "50p"  | "#d3d7db"
  gbp_20_pence | :gbp | 20     | :coin(50)  | 30 | "20p"  | "#d3d7db"
  gbp_10_pence | :gbp | 10     | :coin(50)  | 25 | "10p"  | "#d3d7db"
  gbp_5_pence  | :gbp | 5      | :coin(100) | 20 | "5p"   | "#d3d7db"
  gbp_2_pence  | :gbp | 2      | :coin(50)  | 15 | "2p"   | "#e0a57e"
  gbp_1_pence  | :gbp | 1      | :coin(100) | 20 | "1p"   | "#e0a57e"
}

pub Piece is Json

pub fn Piece.is_bill(self) -> Bool { @form is :bill }

// A bank hands out coins by the roll, and bills one at a time.
pub fn Piece.pack_size(self) -> Face {
  match @form {
    :bill => 1
    :coin(roll_size) => roll_size
  }
}

// Such as "$20 bill" or "25¢ coin".
pub fn Piece.title(self) -> Text { "{@label} {if @is_bill() { "bill" } else { "coin" }}" }

pub fn Piece.plural(self) -> Text { "{@title()}s" }

pub fn Piece.title_for(self, count: Int) -> Text {
  if count == 1 { @title() } else { @plural() }
}

pub fn Currency.pieces(self) -> List<Piece> {
  // No kind is left out of a count, or counted twice.
  claim every piece: Piece { result.has(piece) == (piece.currency == self) }
  claim every i in 0..result.size {
    every j in 0..i { result[j] != result[i] }
  }

  // The drawer's mix and the change order rely on this order to put small change first.
  claim every i in 1..result.size { result[i - 1].face >= result[i].face }

  var pieces = List<Piece>()
  for at, piece in Piece.all {
    invariant every listed in pieces { Int(listed) < at }

    if piece.currency == self { pieces.push(piece) }
  }

  pieces
}

// What the usual mix of coins and bills comes to.
pub fn Currency.usual_opening(self) -> Amount { @pieces().sum(piece => piece.face * piece.usual) }

// Such as "1,234.50", for a column whose currency is plain to see.
pub fn digits(cents: Int) -> Text {
  sign = if cents < 0 { "−" } else { "" }
  "{sign}{(cents.abs() / 100).with_commas()}.{(cents.abs() % 100).zero_pad(2)}"
}

// Such as "$1,234.50" or "−$0.05".
pub fn Currency.show(self, cents: Int) -> Text {
  "{if cents < 0 { "−" } else { "" }}{@symbol}{digits(cents.abs())}"
}

// Such as "2 rolls", or in pounds "1 bag".
pub fn Currency.show_rolls(self, count: Int) -> Text { count.with_noun(@roll_name) }

// Such as "$18.40 short".
pub fn Currency.show_difference(self, cents: Int) -> Text {
  if cents == 0 { return "Balanced" }
  "{@show(cents.abs())} {if cents < 0 { "short" } else { "over" }}"
}
