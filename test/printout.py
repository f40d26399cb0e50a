#!/usr/bin/env python3
"""A printout is dark on white, in either mode. A page test can't read colors."""
from lib.chromium import open_site

# Lists each text and field that shows, with how bright its ink and its ground are, from 0 to 1.
INKS = """(() => {
  const pen = new OffscreenCanvas(1, 1).getContext("2d", { willReadFrequently: true })
  const brightness = colors => {
    for (pen.fillStyle of ["#fff", ...colors]) pen.fillRect(0, 0, 1, 1)
    const [red, green, blue] = pen.getImageData(0, 0, 1, 1).data
    return (0.2126 * red + 0.7152 * green + 0.0722 * blue) / 255
  }
  const grounds = it => it ? [...grounds(it.parentElement), getComputedStyle(it).backgroundColor] : []
  const textOf = it => it.matches("input, textarea") ? it.value
    : [...it.childNodes].filter(node => node instanceof Text).map(node => node.data).join("").trim()
  return [...document.body.querySelectorAll("*")]
    .filter(it => it.checkVisibility() && textOf(it))
    .map(it => ({
      text: textOf(it),
      ink: brightness([...grounds(it), getComputedStyle(it).color]),
      ground: brightness(grounds(it)),
    }))
})()"""


def set_media(tab, media, mode):
    tab.send("Emulation.setEmulatedMedia", media=media,
             features=[{"name": "prefers-color-scheme", "value": mode}])
    tab.run("document.body.offsetHeight; document.getAnimations().forEach(it => it.finish())")


def is_dark_on_light(item):
    return item["ink"] < 0.45 and item["ground"] > 0.65


with open_site() as tab:
    set_media(tab, "print", "dark")
    [heading] = [it for it in tab.run(INKS) if it["text"] == "Was a card sale rung up as cash?"]
    assert is_dark_on_light(heading), heading
