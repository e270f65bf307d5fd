#!/usr/bin/env python3
"""Touches each control of the built page beside a stylus, in each way that the two can overlap."""
import itertools
import sys
import time
import unittest

sys.dont_write_bytecode = True
import chromium
from chromium import ONE_QUARTZ, Pointer, first, named

CONTROLS = "button, input, label, .ball, .paper, .print"

# All that a control could change. The pencil's trail is left out, since a stylus drops a finger's.
SHOWN = """[
  window.taps, document.querySelector('.drawing').innerHTML,
  document.querySelector('.lens').getAttribute('transform'),
  document.querySelector('.print')?.getBoundingClientRect().toJSON(),
  [...document.querySelectorAll('[aria-pressed=true], [role=menuitem], h2, output')]
    .filter(each => each.checkVisibility()).map(each => each.innerText),
  [...document.querySelectorAll('input')].map(each => [each.value, each.checked]),
]"""

# How a touch can overlap a press of the stylus, which goes from "press" to "release".
OVERLAPS = [
    "press touch lift release",
    "press touch release slide lift",
    "touch press release lift",
    "touch slide press slide lift release",
    "touch slide press cancel release",
]


def select_a_crystal():
    tab.visit(address, cluster=ONE_QUARTZ)
    tab.run("window.taps = 0;"
            "addEventListener('click', event => taps += event.pointerType == 'touch')")
    Pointer(tab, "mouse").drag([tab.place_on(first(".paper"), across=0.5)])
    tab.wait_for(f"!!{named('Remove')}")


class EveryControl(unittest.TestCase):
    def expect_ignored(self, place, idle_place):
        """Once a stylus is pressed where it does nothing, a touch at a place changes nothing."""
        for overlap, kind in zip(OVERLAPS, itertools.cycle(["stylus", "mouse"])):
            stylus, finger = Pointer(tab, kind), Pointer(tab, "finger")
            steps = {"press": lambda: stylus.down(idle_place), "release": stylus.up,
                     "touch": lambda: finger.down(place), "lift": finger.up,
                     "slide": lambda: finger.move((finger.place[0] - 25, place[1])),
                     "cancel": finger.cancel}
            for step in overlap.split():
                if step == "press":
                    before = tab.read(SHOWN)
                steps[step]()
            self.assertTrue(tab.read(SHOWN) == before, f"{overlap}, at {place}, changed the page")

    def expect_all_ignored(self, within, idle):
        places = tab.run(f"""[...document.querySelectorAll('{within} :is({CONTROLS})')]
            .map(each => each.getBoundingClientRect()).filter(box => box.width > 1)
            .map(box => [box.x + box.width * 0.6, box.y + box.height / 2])""")
        self.assertGreater(len(places), 10)
        for place in places:
            self.expect_ignored(place, tab.place_on(first(idle)))

    def test_no_touch_beside_a_stylus_works_any_control(self):
        select_a_crystal()
        self.expect_all_ignored("main", idle="h1")

    def test_no_touch_beside_a_stylus_works_the_sheet_with_any_tool(self):
        for tool in ["Draw", "Turn", "Move"]:
            select_a_crystal()
            tab.click(tool)
            self.expect_ignored((640, 440), tab.place_on(first("h1")))

    def test_no_touch_beside_a_stylus_works_the_print_or_closes_it(self):
        select_a_crystal()
        tab.click("Save", "For print")
        tab.wait_for("!!document.querySelector('.print')")
        tab.click("Zoom in")
        time.sleep(0.5)
        self.expect_all_ignored("dialog", idle="dialog h2")
        self.expect_ignored((100, 100), tab.place_on(first("dialog h2")))

    def test_a_touch_doesnt_close_the_menu_that_the_stylus_is_in(self):
        select_a_crystal()
        tab.click("Save")
        tab.wait_for(f"!!{named('For print')}")
        stylus = Pointer(tab, "stylus")
        stylus.down(tab.place_on(named("For print")))
        Pointer(tab, "finger").drag([(640, 700)])
        stylus.up()
        tab.wait_for("!!document.querySelector('dialog')")

    def test_a_finger_on_a_menu_that_the_stylus_closes_taps_nothing_under_it(self):
        select_a_crystal()
        tab.click("Save")
        tab.wait_for(f"!!{named('For print')}")
        finger = Pointer(tab, "finger")
        finger.down(tab.place_on(named("Tinted plate (SVG)"), across=0.5))
        Pointer(tab, "stylus").drag([tab.place_on(first("h1"), across=0.1)])
        tab.wait_for(f"!{named('For print')}")
        finger.up()
        self.assertEqual(tab.read("taps"), 0)


with chromium.session() as (tab, address):
    unittest.main(failfast=True)
