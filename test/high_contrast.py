#!/usr/bin/env python3
"""Measures pictures of the built page in high-contrast themes, which a page test can't turn on."""
import sys
import time
import unittest

sys.dont_write_bytecode = True
import chromium

# Gives a name and a contrast for each piece of text and each inked path, from a screenshot. What's
# behind a thing is the commonest color in its box, or for a path, in its picture's.
MEASURE = """async (screenshot, words, inks) => {
  const bytes = Uint8Array.from(atob(screenshot), each => each.charCodeAt())
  const image = await createImageBitmap(new Blob([bytes]))
  const canvas = new OffscreenCanvas(image.width, image.height).getContext('2d')
  canvas.drawImage(image, 0, 0)
  const linear = part => part < 10.4 ? part / 3294.6 : ((part / 255 + 0.055) / 1.055) ** 2.4
  const light = ([r, g, b]) => 0.2126 * linear(r) + 0.7152 * linear(g) + 0.0722 * linear(b) + 0.05
  const contrast = (one, other) => Math.max(one / other, other / one)
  const lights_in = box => {
    const sides = [box.x, box.y, box.width, box.height].map(side => side * devicePixelRatio)
    const pixels = canvas.getImageData(...sides).data, counts = new Map()
    for (let at = 0; at < pixels.length; at += 4) {
      const found = light(pixels.subarray(at, at + 3))
      counts.set(found, (counts.get(found) ?? 0) + 1)
    }
    return [...counts].sort((one, other) => other[1] - one[1]).map(([found]) => found)
  }

  const texts = [...document.querySelectorAll(words)]
    .filter(each => each.checkVisibility() && !each.closest(':disabled'))
    .flatMap(each => [...each.childNodes]).filter(node => node.nodeType == 3 && node.data.trim())
  const of_words = texts.flatMap(node => {
    const range = new Range()
    range.selectNode(node)
    const box = range.getBoundingClientRect()
    if (box.width < 2 || box.height < 2) return []
    const lights = lights_in(box)
    return [[node.data, Math.max(...lights.map(each => contrast(each, lights[0])))]]
  })
  const behind = new Map()
  const of_inks = [...document.querySelectorAll(inks)].map(path => {
    const picture = path.ownerSVGElement
    if (!behind.has(picture)) behind.set(picture, lights_in(picture.getBoundingClientRect())[0])
    const ink = light(getComputedStyle(path).stroke.match(/[\\d.]+/g).map(Number))
    return [picture.ariaLabel, contrast(ink, behind.get(picture))]
  })
  return [of_words, of_inks]
}"""


def visit_in(scheme):
    tab.call("Emulation.setEmulatedMedia", features=[
        {"name": "forced-colors", "value": "active"},
        {"name": "prefers-color-scheme", "value": scheme}])
    tab.visit(address, choices={"is_tinted": False})
    tab.resize(1280, 900, pixel_ratio=2)


class HighContrast(unittest.TestCase):
    def expect_clear(self, words, inks):
        time.sleep(0.5)  # Colors fade from one to another.
        screenshot = tab.call("Page.captureScreenshot")["data"]
        answer = tab.call("Runtime.evaluate", awaitPromise=True, returnByValue=True,
                          expression=f"({MEASURE})({screenshot!r}, {words!r}, {inks!r})")
        self.assertNotIn("exceptionDetails", answer)
        of_words, of_inks = answer["result"]["value"]
        self.assertTrue(of_words and of_inks)
        faint = {name: round(found, 1) for measured, least in [(of_words, 4.5), (of_inks, 7)]
                 for name, found in measured if found < least}
        self.assertEqual(faint, {})

    def test_the_sheet_and_the_cards_picture_can_be_seen_and_their_words_read(self):
        words = "figcaption *, .tools button, .diagram text, .invitation"
        inks = ".drawing .outline, .diagram path:not(.far)"
        for scheme in ["dark", "light"]:
            with self.subTest(scheme):
                visit_in(scheme)
                self.expect_clear(words, inks)
                tab.click("Blank sheet")
                self.expect_clear(words, inks)

    def test_every_word_and_every_line_drawing_stands_out_from_what_is_behind_it(self):
        inks = "[role=img] :is(.outline, .creases, .seams, .hatching), .diagram path:not(.far)"
        for scheme in ["dark", "light"]:
            with self.subTest(scheme):
                visit_in(scheme)
                self.expect_clear("main *", inks)
                tab.call("Input.dispatchKeyEvent", type="keyDown", key="n")
                tab.wait_for("!!document.querySelector('.chosen')")
                tab.click("Turn")
                self.expect_clear("main *", inks)
                tab.click("Save")
                tab.click("For print")
                tab.wait_for("!!document.querySelector('.print')")
                self.expect_clear("dialog *", ".print g[fill=none] path")
                tab.click("Close")
                tab.click("Blank sheet")
                tab.click("Pyrite")
                self.expect_clear("main *", inks)


with chromium.session() as (tab, address):
    unittest.main()
