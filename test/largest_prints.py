#!/usr/bin/env python3
"""Times the hardest prints in the built page, since a page test's clock isn't the real one."""
import json
import math
import os
import random
import sys
import tempfile
import time
import unittest
from xml.etree import ElementTree

sys.dont_write_bytecode = True
import chromium

TOO_FINE = "That's more than 200,000 strokes and dots. Use a wider pen."


def crystal(mineral, thickness, length, center, bearing, lean, twist):
    around, up = math.radians(bearing), math.radians(lean)
    axis = [math.cos(up) * math.cos(around), math.cos(up) * math.sin(around), math.sin(up)]
    root = {name: at - along * length / 2 for name, at, along in zip("xyz", center, axis)}
    return {"habit": {"mineral": mineral, "thickness": thickness}, "length": length, "root": root,
            "bearing": bearing, "lean": lean, "twist": twist}


def heap(mineral, thickness, length=1200, spread=5, count=80):
    """Crystals at all angles in nearly one place, so that each hides most of every other."""
    chance = random.Random(1)
    return [crystal(mineral, thickness, length, [chance.gauss(0, spread) for _ in "xyz"],
                    *[chance.uniform(0, 360) for _ in range(3)]) for _ in range(count)]


def stack():
    """Cubes behind one another, which each show only a sliver of their large faces."""
    return [crystal("pyrite", 100, 1200, [n / 4, n / 4, -n * 30], 0, 5, 5) for n in range(80)]


def lattice():
    """Two layers of needles, which cut each other's lines into many pieces."""
    return [crystal("tourmaline", 6, 1200, center, bearing, 0, 20) for n in range(-20, 20)
            for center, bearing in [([0, n * 75, 0], 1), ([n * 75, 0, 90], 91)]]


def specks():
    """A tangle whose edges all come within a pen of one another."""
    return heap("garnet", 100, 16, 1, 79) + [crystal("garnet", 100, 16, [3990, 3990, 0], 0, 0, 0)]


class LargestPrints(unittest.TestCase):
    def print_of(self, crystals, style, pen, overshoot=0):
        """Returns the number of strokes and dots, or none if the print is refused."""
        tab.visit(address, cluster={"crystals": crystals},
                  choices={"style": style, "lamp": {"direction": 305, "height": 5},
                           "overshoot": overshoot},
                  print={"width": 420, "height": 420, "margin": 0, "pen": pen, "is_tinted": True})
        tab.wait_for(f"document.querySelectorAll('.drawing .inks g').length == {len(crystals)}")
        tab.click("Save")
        tab.wait_for("!!document.querySelector('[role=menuitem]')")
        tab.call("Page.captureScreenshot")
        start = time.monotonic()
        tab.click("For print")
        words = tab.wait_for("document.querySelector('dialog .alert, dialog footer p')?.innerText")
        tab.call("Page.captureScreenshot")  # This waits for the preview to be painted.
        seconds = time.monotonic() - start
        print(f"{seconds:.1f} s, {style} with a pen of {pen} and overshoot {overshoot}: {words}")
        self.assertLess(seconds, 10)
        return None if words == TOO_FINE else int(words.split()[0].replace(",", ""))

    def test_hard_sheets_are_shown_in_time(self):
        for crystals in [heap("garnet", 100), stack(), lattice(), specks()]:
            for overshoot in [0, 12]:
                self.assertIsNotNone(self.print_of(crystals, "feathered", 0.1, overshoot))

    def test_the_finest_stipple_is_refused_in_time(self):
        for crystals in [heap("garnet", 100), heap("garnet", 100, count=1)]:
            self.assertIsNone(self.print_of(crystals, "stippled", 0.1))

    def test_a_print_just_under_the_limit_is_saved_and_opened(self):
        crystals = heap("garnet", 100)
        count = self.print_of(crystals, "stippled", 0.157)
        self.assertTrue(195_000 < count <= 200_000, count)
        with tempfile.TemporaryDirectory() as folder:
            tab.call("Page.setDownloadBehavior", behavior="allow", downloadPath=folder)
            tab.click("Save print")
            file = os.path.join(folder, "crystal-cluster-print.svg")
            while not os.path.exists(file):
                time.sleep(0.05)
            groups = ElementTree.parse(file).findall("{*}g")
            inks = [path.get("d") for group in groups if group.get("id") != "tints" for path in group]
            self.assertEqual("".join(inks).count("M"), count)

            tab.visit(address)
            tab.wait_for("document.querySelectorAll('.drawing .inks g').length == 23")
            field = tab.call("Runtime.evaluate", expression="document.querySelector('[type=file]')")
            tab.call("DOM.setFileInputFiles", files=[file], objectId=field["result"]["objectId"])
            opened = json.loads(tab.wait_for("localStorage.cluster"))["crystals"]
        self.assertEqual([each["root"] for each in opened], [each["root"] for each in crystals])


with chromium.session() as (tab, address):
    unittest.main(failfast=True)
