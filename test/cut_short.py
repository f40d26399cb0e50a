#!/usr/bin/env python3
"""A restore that runs out of room, or whose browser is killed, leaves one shop or the other."""
import datetime
import random
import time

from lib.chromium import device, open_browser
from lib.money import DOLLAR_KINDS


def shift(number, bills_bagged):
    """Its bag of $20 bills is its income."""
    return {
        "id": f"s{number}", "number": number, "name": "Shift 1", "currency": "usd",
        "date": str(datetime.date(2020, 1, 1) + datetime.timedelta(number)),
        "opening": 20000, "to_leave": 20000, "usual": [["usd_5_bill", 10]],
        "counts": [["usd_20_bill", 10 + bills_bagged]], "register_cash": 2000 * bills_bagged,
    }


BANKED = [shift(number, 3) for number in range(1, 701)]

# Their notes make the shifts much larger than the trip, so that there can be room for just that.
NOTE = random.Random(0).randbytes(100_000).hex()
WAITING = [{**shift(number, 5), "note": NOTE} for number in range(701, 705)]
BACKUP = {
    "till_shifts": BANKED + WAITING,
    "trips": [{
        "number": 1, "date": BANKED[-1]["date"], "currency": "usd",
        "bags": [{"shift": it, "piles": [{"piece": "usd_20_bill", "count": 3}]} for it in BANKED],
        "moves": [
            {"piece": kind, "handed": 2100 if kind == "usd_20_bill" else 0} for kind in DOLLAR_KINDS
        ],
    }],
}

# The income, the safe, and what each trip paid in.
SMALL_SHOP = ["$100.00", "$0.00", "$50.00"]
LARGE_SHOP = ["$42,400.00", "$400.00", "$42,000.00"]


def figures(tab):
    tab.click("History")
    tab.wait_for('document.querySelector(".stats dd")')
    income = tab.texts(".stats dd")[0]
    tab.click("Bank")
    tab.wait_for('document.querySelector(".safe")')
    return [income] + tab.texts(".safe strong, .past td:nth-child(2), .alert.danger")


def reopened_after_restore(seconds, bytes_allowed=None):
    """Restores the large shop over the small one, and kills the browser this long afterward."""
    with device() as place:
        with open_browser(*place, bytes_allowed) as tab:
            tab.restore({"till_shifts": [shift(1000, 5)]})
            tab.click("Bank")
            tab.click("Record trip")
            tab.wait_for('document.querySelector(".past td")')
            time.sleep(2)
            with tab.choosing(BACKUP):
                tab.click("Restore")
            time.sleep(seconds)
        with open_browser(*place) as tab:
            return figures(tab)


assert (found := reopened_after_restore(5)) == LARGE_SHOP, found
for room in (150_000, 600_000):
    assert (found := reopened_after_restore(2, room)) == SMALL_SHOP, (room, found)
for seconds in (0, 0.03, 0.06, 0.1, 0.2, 0.4):
    assert (found := reopened_after_restore(seconds)) in (SMALL_SHOP, LARGE_SHOP), (seconds, found)
