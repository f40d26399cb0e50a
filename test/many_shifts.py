#!/usr/bin/env python3
"""With thousands of shifts, the courier's debt is right and typing stays as quick."""
import datetime
import time

from lib.chromium import open_site


def shift(number):
    """Its $30 parcel takes a long search, and gets a $40 envelope."""
    return {
        "id": f"s{number}", "number": number, "name": f"Shift {number}", "currency": "usd",
        "date": str(datetime.date(2015, 1, 1) + datetime.timedelta(number // 2)),
        "opening": 5000, "to_leave": 5000, "usual": [], "register_cash": 3040,
        "counts": [["usd_50_bill", 1], ["usd_20_bill", 3], ["usd_1_cent", 40]],
        "parcels": [{"amount": 3000}],
    }


def expect_debt(tab, shift_number, dollars):
    tab.wait_for(f'document.querySelector("thead .open span").textContent == "Shift {shift_number}"')
    debt = tab.run('document.querySelector(".debt").textContent')
    assert debt == f"The courier owes you ${dollars:,}.00.", debt


def work_per_key(tab):
    """The median, in seconds of the page's own processor time, so other programs don't count."""
    def work_so_far():
        metrics = tab.send("Performance.getMetrics")["metrics"]
        return next(it["value"] for it in metrics if it["name"] == "TaskDuration")

    tab.send("Performance.enable", timeDomain="threadTicks")
    costs = []
    for dollars in range(1, 22):
        before = work_so_far()
        tab.type("From the courier", str(dollars))
        time.sleep(0.2)
        costs.append(work_so_far() - before)
    return sorted(costs)[len(costs) // 2]


def try_shop(count):
    with open_site() as tab:
        tab.restore({"till_shifts": [shift(number) for number in range(1, count + 1)]})
        expect_debt(tab, count, count * 10)
        cost = work_per_key(tab)
        expect_debt(tab, count, count * 10 - 21)
        tab.click("Earlier shift")
        expect_debt(tab, count - 1, (count - 1) * 10)
        print(f"{count} shifts: {cost * 1000:.0f} ms for each key")
        return cost


few, many = try_shop(8), try_shop(9000)

# Searching for every envelope at each key would take some twenty times as long.
assert many < 4 * few
