#!/usr/bin/env python3
"""Draws on the built page while it's busy. A page test can't, since each step waits for the last."""
import math
import sys
import time
import unittest

sys.dont_write_bytecode = True
import chromium
from chromium import Pointer

SHARES = [step / 30 for step in range(31)]
OVAL = [(600 - 150 * math.cos(2 * math.pi * s), 150 - 30 * math.sin(2 * math.pi * s)) for s in SHARES]
WAVES = [(450 + 300 * s, 150 + 40 * math.sin(4 * math.pi * s)) for s in SHARES]


def length_on_paper(crystal):
    """As it's seen in the first view, which is tipped by 12 degrees."""
    around, up, tip = map(math.radians, [crystal["bearing"], crystal["lean"], 12])
    x, y, z = math.cos(up) * math.cos(around), math.cos(up) * math.sin(around), math.sin(up)
    return crystal["length"] * math.hypot(x, y * math.cos(tip) - z * math.sin(tip))


def newest_of(count):
    tab.wait_for(f"JSON.parse(localStorage.cluster).crystals.length == {count}")
    return tab.stored("cluster")["crystals"][-1]


class BusyStrokes(unittest.TestCase):
    def test_a_quick_stroke_after_another_on_a_full_sheet_and_a_slow_processor(self):
        tab.visit(address)
        for number in range(55):
            x, y = 330 + 55 * (number % 11), 450 + 70 * (number // 11)
            Pointer(tab, "mouse").drag([(x, y), (x + 20, y - 130)])
        newest_of(78)
        crowded = tab.stored("cluster")
        mouse = Pointer(tab, "mouse", waits=False)
        for places, thicknesses in [(OVAL, [30, 31, 32]), (WAVES, [36, 37, 38])] * 2:
            tab.visit(address, cluster=crowded)
            tab.call("Emulation.setCPUThrottlingRate", rate=4)
            mouse.drag([(400, 760), (500, 750), (600, 740)], pause=0.008)
            time.sleep(0.15)
            mouse.drag(places, pause=0.008)
            crystal = newest_of(80)
            tab.call("Emulation.setCPUThrottlingRate", rate=1)
            self.assertAlmostEqual(length_on_paper(crystal), 353, delta=1)
            self.assertIn(crystal["habit"]["thickness"], thicknesses)


with chromium.session() as (tab, address):
    unittest.main(failfast=True)
