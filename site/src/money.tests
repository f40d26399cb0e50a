test "amounts are shown to the cent, with their sign" {
  expect Currency.usd.show(123_450) == "$1,234.50"
  expect Currency.gbp.show(-5) == "−£0.05"
  expect digits(0) == "0.00" and digits(-100_001) == "−1,000.01"
}

test "a difference says which way it goes" {
  expect Currency.usd.show_difference(-1840) == "$18.40 short"
  expect Currency.eur.show_difference(1) == "€0.01 over"
  expect Currency.usd.show_difference(0) == "Balanced"
}

test "each usual mix comes to a round amount" {
  expect Currency.all.map(currency => currency.usual_opening()) == [20_000, 20_000, 20_000, 15_000]
}

test "a currency's pieces run from large to small" (currency: Currency) {
  faces = currency.pieces().map(piece => piece.face)
  expect faces == faces.sorted().reversed()
}

test "each piece is worth what its label says" {
  for piece in Piece.all {
    printed = if piece.label.strip_prefix(piece.currency.symbol) is some(whole) {
      whole.to_int().map(units => units * 100)
    } else {
      piece.label.replace("¢", "").replace("c", "").replace("p", "").to_int()
    }

    expect printed == piece.face
  }
}
