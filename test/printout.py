#!/usr/bin/env python3
"""A printout is dark on white, in either mode, and a slip fits one sheet. A page test can't tell."""
import base64
import json
import re

from lib.chromium import open_site

# Lists each text and field that shows, with how bright its ink and its ground are, from 0 to 1.
INKS = """(() => {
  const pen = new OffscreenCanvas(1, 1).getContext("2d", { willReadFrequently: true })
  const brightness = colors => {
    for (pen.fillStyle of ["#fff", ...colors]) pen.fillRect(0, 0, 1, 1)
    const [red, green, blue] = pen.getImageData(0, 0, 1, 1).data
    return (0.2126 * red + 0.7152 * green + 0.0722 * blue) / 255
  }
  const grounds = it => it ? [...grounds(it.parentElement), getComputedStyle(it).backgroundColor] : []
  const textOf = it => it.matches("input, textarea") ? it.value
    : [...it.childNodes].filter(node => node instanceof Text).map(node => node.data).join("").trim()
  return [...document.body.querySelectorAll("*")]
    .filter(it => it.checkVisibility() && textOf(it))
    .map(it => ({
      text: textOf(it),
      ink: brightness([...grounds(it), getComputedStyle(it).color]),
      ground: brightness(grounds(it)),
    }))
})()"""


def set_media(tab, media, mode):
    tab.send("Emulation.setEmulatedMedia", media=media,
             features=[{"name": "prefers-color-scheme", "value": mode}])
    tab.run("document.body.offsetHeight; document.getAnimations().forEach(it => it.finish())")


def expect_readable(tab, sample):
    """Checks all that would be printed now, which has to include the text `sample`."""
    tab.wait_for(f"document.body.textContent.includes({json.dumps(sample)})")
    set_media(tab, "print", "dark")
    dark = tab.run(INKS)
    set_media(tab, "print", "light")
    light = tab.run(INKS)
    set_media(tab, "screen", "dark")
    assert sample in [it["text"] for it in dark], sample
    unreadable = [it["text"] for it in dark if it["ink"] > 0.45 or it["ground"] < 0.65]
    assert not unreadable, f"{len(unreadable)} texts aren't dark on light, such as {unreadable[:3]}"
    assert dark == light, f"the colors around {sample} depend on the mode"


def expect_one_sheet(tab):
    set_media(tab, "print", "dark")
    for name, width, height in [("Letter", 8.5, 11), ("A4", 8.27, 11.69)]:
        pdf = base64.b64decode(tab.send("Page.printToPDF", paperWidth=width, paperHeight=height)["data"])
        sheets = len(re.findall(rb"/Type\s*/Page\b", pdf))
        assert sheets == 1, f"it takes {sheets} sheets of {name}"
    set_media(tab, "screen", "dark")


def expect_slips_to_print(tab):
    """Prints the next trip's slip, and then prints it again as a past one."""
    tab.click("Bank")
    expect_readable(tab, "Handed to the bank")
    expect_one_sheet(tab)
    tab.click("Record trip")
    tab.wait_for('document.querySelector(".past .link")')
    tab.run('document.querySelector(".past .link").click()')
    tab.wait_for('document.querySelector("dialog .slip")')
    expect_readable(tab, "Handed to the bank")
    expect_one_sheet(tab)
    tab.click("Close")


def long_slip_shop(kinds_in_the_safe):
    """Euros have the most kinds. One shift banks some of them, and the next orders them all."""
    euros = [f"eur_{face}_bill" for face in (200, 100, 50, 20, 10, 5)] + ["eur_2_coin", "eur_1_coin"]
    euros += [f"eur_{face}_cent" for face in (50, 20, 10, 5, 2, 1)]
    shift = {"date": "2020-01-01", "name": "Late", "currency": "eur", "opening": 0, "register_cash": 0}
    return {"till_shifts": [
        {**shift, "id": "a", "number": 1, "to_leave": 0, "usual": [],
         "counts": [[kind, 11_111] for kind in euros[-kinds_in_the_safe:]]},
        {**shift, "id": "b", "number": 2, "to_leave": 999_999_999, "counts": [["eur_1_cent", 0]],
         "usual": [[kind, 1000] for kind in euros]},
    ]}


for kinds_in_the_safe in (8, 13, 14):
    with open_site() as tab:
        tab.restore(long_slip_shop(kinds_in_the_safe))
        expect_slips_to_print(tab)

with open_site() as tab:
    expect_one_sheet(tab)
    expect_slips_to_print(tab)
    tab.click("Cash-up")
    tab.click("Earlier shift")
    expect_readable(tab, "Was a card sale rung up as cash?")
    expect_one_sheet(tab)

with open_site() as tab:
    expect_readable(tab, "Was a card sale rung up as cash?")
    tab.click("Backup")
    expect_readable(tab, "Save a backup")
    tab.click("Close")
    tab.click("History")
    expect_readable(tab, "Cash over and short")
    tab.click("New shift")
    expect_readable(tab, "Count the drawer")
    tab.type("To the courier", "5")
    tab.type("$20 bills", "3")
    expect_readable(tab, "The courier owes you $5.00.")

    # The screen itself still follows the mode.
    [title] = [it for it in tab.run(INKS) if it["text"] == "Till Cash-Up"]
    assert title["ground"] < 0.2, title
