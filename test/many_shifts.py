#!/usr/bin/env python3
"""With thousands of shifts and trips, the debt and the safe are right and typing stays as quick."""
import datetime
import time

from lib.chromium import open_site
from lib.money import DOLLAR_KINDS


def shift(number):
    """Its $30 parcel takes a long search, and gets a $40 envelope."""
    return {
        "id": f"s{number}", "number": number, "name": f"Shift {number}", "currency": "usd",
        "date": str(datetime.date(2015, 1, 1) + datetime.timedelta(number // 2)),
        "opening": 5000, "to_leave": 5000, "usual": [], "register_cash": 3040,
        "counts": [["usd_50_bill", 1], ["usd_20_bill", 3], ["usd_1_cent", 40]],
        "parcels": [{"amount": 3000}],
    }


def trip(number):
    """It covers three shifts, whose bags each have a $20 bill and 40 pennies.

    It pays in the bills, less the price of a roll of pennies for the next shift.
    """
    piles = [{"piece": "usd_20_bill", "count": 1}, {"piece": "usd_1_cent", "count": 40}]
    moves = {"usd_20_bill": {"handed": 3}, "usd_1_cent": {"bought": 1}}
    return {
        "number": number, "date": shift(3 * number)["date"], "currency": "usd",
        "bags": [{"shift": shift(3 * number - back), "piles": piles} for back in (2, 1, 0)],
        "moves": [{"piece": kind, **moves.get(kind, {})} for kind in DOLLAR_KINDS],
        "change_for": {**shift(3 * number + 1), "counts": []},
    }


def expect_safe(tab, cents):
    total = f"${cents / 100:,.2f}"
    tab.wait_for(f'document.querySelector(".safe strong")?.textContent == "{total}"')


def expect_debt(tab, shift_number, dollars):
    tab.wait_for(f'document.querySelector("thead .open span")?.textContent == "Shift {shift_number}"')
    debt = tab.run('document.querySelector(".debt").textContent')
    assert debt == f"The courier owes you ${dollars:,}.00.", debt


def work_per_key(tab):
    """The median, in seconds of the page's own processor time, so other programs don't count."""
    def work_so_far():
        metrics = tab.send("Performance.getMetrics")["metrics"]
        return next(it["value"] for it in metrics if it["name"] == "TaskDuration")

    tab.send("Performance.enable", timeDomain="threadTicks")
    costs = []
    for dollars in range(1, 22):
        before = work_so_far()
        tab.type("From the courier", str(dollars))
        time.sleep(0.2)
        costs.append(work_so_far() - before)
    return sorted(costs)[len(costs) // 2]


def move_parcel_and_undo(tab, count):
    """The last shift then needs no envelope, and the one before needs exactly $60."""
    tab.run("""document.querySelector('.open [aria-label^="Parcel cash,"]').click()""")
    tab.click("Move parcel 1 to the shift before")
    expect_debt(tab, count, (count - 2) * 10)
    tab.click("Undo")
    expect_debt(tab, count, count * 10)
    tab.click("Done")


def try_shop(count, trips):
    with open_site() as tab:
        tab.restore({
            "till_shifts": [shift(number) for number in range(1, count + 1)],
            "trips": [trip(number) for number in range(1, trips + 1)],
        })
        tab.click("Bank")
        expect_safe(tab, count * 2040 - trips * 6000)
        tab.click("Cash-up")
        expect_debt(tab, count, count * 10)
        move_parcel_and_undo(tab, count)
        cost = work_per_key(tab)
        expect_debt(tab, count, count * 10 - 21)
        tab.click("Earlier shift")
        expect_debt(tab, count - 1, (count - 1) * 10)
        tab.click("Bank")
        tab.click("Record trip")
        expect_safe(tab, count * 40 % 50)
        tab.click("Undo trip")
        tab.click("Undo")
        expect_safe(tab, count * 2040 - trips * 6000)
        print(f"{count} shifts and {trips} trips: {cost * 1000:.0f} ms for each key")
        return cost


few, many, banked = try_shop(8, 0), try_shop(9000, 0), try_shop(9000, 2999)

# Searching for every envelope at each key would take some twenty times as long.
assert many < 4 * few and banked < 4 * few
