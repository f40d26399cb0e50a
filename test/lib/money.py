"""Coins and bills, as a backup names them."""

# A trip has a row for each, from the largest to the smallest.
DOLLAR_KINDS = [f"usd_{face}_bill" for face in (100, 50, 20, 10, 5, 2, 1)] + ["usd_1_coin"]
DOLLAR_KINDS += [f"usd_{face}_cent" for face in (50, 25, 10, 5, 1)]
