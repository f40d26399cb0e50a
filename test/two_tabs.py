#!/usr/bin/env python3
"""Two tabs act at the same moment, before either hears of the other. A page test takes turns."""
import contextlib
import time

from lib.chromium import open_site

# Its bag has five $20 bills, and it orders ten $5 bills.
SHIFT = {
    "id": "a", "number": 1, "name": "Shift 1", "date": "2020-01-01", "currency": "usd",
    "opening": 20000, "to_leave": 20000, "usual": [["usd_5_bill", 10]], "register_cash": 10000,
    "counts": [["usd_20_bill", 15]],
}
RECORD = '[...document.querySelectorAll("button")].find(it => it.textContent == "Record trip").click()'
RECOUNT = """const cell = document.querySelector('input[aria-label^="$20 bills"]')
  cell.value = "11"
  cell.dispatchEvent(new Event("input", { bubbles: true }))"""
# The tab stays busy until the other's save has been announced.
LATE_RECOUNT = "for (const end = Date.now() + 500; Date.now() < end;);" + RECOUNT


@contextlib.contextmanager
def two_tabs(shifts):
    with open_site() as first:
        first.restore({"till_shifts": shifts})
        second = first.open_another()
        second.wait_for('document.querySelector(".sheet") && !document.querySelector(".welcome")')
        yield first, second


def at_once(*steps):
    """Each tab spins until the same moment, so it can't take in the other's save first."""
    moment = time.time() * 1000 + 1000
    for tab, script in steps:
        # A hidden tab's timer could start late, but a message doesn't.
        tab.run(f"""{{
          const channel = new MessageChannel()
          channel.port1.onmessage = () => {{ while (Date.now() < {moment}); {script} }}
          channel.port2.postMessage(0)
        }}""")
    time.sleep(3)


def expect_one_trip(tab):
    """It took all five bills, and there's one new shift, which has its change."""
    tab.click("Bank")
    tab.wait_for('document.querySelector(".past tbody td")')
    assert tab.texts(".past tbody td")[1:] == ["$50.00", "$50.00"], tab.texts(".past tbody td")
    assert tab.texts(".safe strong, .alert.danger") == ["$0.00"], tab.texts(".safe strong, .alert")
    tab.click("Cash-up")
    tab.wait_for('document.querySelector(".sheet")')
    assert tab.texts(".counted td") == ["300.00", "0.00"], tab.texts(".counted td")
    assert tab.texts(".change td") == ["0.00", "50.00"], tab.texts(".change td")


for other_step in (RECORD, RECOUNT, LATE_RECOUNT):
    with two_tabs([SHIFT]) as (first, second):
        for tab in (first, second) if other_step == RECORD else (first,):
            tab.click("Bank")
            tab.wait_for('document.querySelector(".safe")')
        at_once((first, RECORD), (second, other_step))
        expect_one_trip(first)
        expect_one_trip(second)


def move_slip(number):
    return f"""document.querySelector('[aria-label="Move slip {number} to the shift before"]').click()"""


def slips_of(tab, name):
    tab.click(f"Card slips, {name}, Wed, Jan 1, 2020")
    tab.wait_for('document.querySelector(".lines")')
    slips = tab.texts(".lines b")
    tab.click("Done")
    tab.wait_for('!document.querySelector(".lines")')
    return slips


# A tab tells the others of a save by setting an item in localStorage and then removing it. A busy
# machine may pause it in between, so that two tabs' notices overlap.
PAUSE_IN_NOTICE = """{
  const remove = Storage.prototype.removeItem
  Storage.prototype.removeItem = function (key) {
    for (const end = Date.now() + 300; Date.now() < end;);
    remove.call(this, key)
  }
}"""

# Both move the same slip, or each moves its own. The later move wins as a whole, in both tabs.
for other_slip, is_paused in ((1, False), (2, False), (2, True)):
    later = {**SHIFT, "id": "b", "number": 2, "name": "Shift 2", "slips": [100, 200]}
    with two_tabs([SHIFT, later]) as tabs:
        for tab in tabs:
            tab.click("Card slips, Shift 2, Wed, Jan 1, 2020")
            tab.wait_for('document.querySelector(".lines")')
            if is_paused:
                tab.run(PAUSE_IN_NOTICE)
        at_once(*zip(tabs, (move_slip(1), move_slip(other_slip))))
        for tab in tabs:
            tab.click("Done")
        seen = [(slips_of(tab, "Shift 1"), slips_of(tab, "Shift 2")) for tab in tabs]
        possible = [(["1.00"], ["2.00"]), (["2.00"], ["1.00"])][:other_slip]
        assert seen[0] == seen[1] and seen[0] in possible, seen
