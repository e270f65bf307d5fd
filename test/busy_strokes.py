#!/usr/bin/env python3
"""Draws on the built page while it's busy. A page test can't, since its steps wait for it."""
import math
import random
import re
import sys
import time
import unittest

sys.dont_write_bytecode = True
import chromium
from chromium import Pointer

SHARES = [step / 30 for step in range(31)]
OVAL = [(600 - 150 * math.cos(2 * math.pi * s), 150 - 30 * math.sin(2 * math.pi * s))
        for s in SHARES]
WAVES = [(450 + 300 * s, 150 + 40 * math.sin(4 * math.pi * s)) for s in SHARES]

# Gives each visit's first stroke the same lean and twist.
SAME_LUCK = """{
  let seed = 1
  const next = () => seed = seed * 48271 % 2147483647
  crypto.getRandomValues = numbers => (numbers.forEach((_, at) => numbers[at] = next()), numbers)
}"""


def length_on_paper(crystal):
    """As it's seen in the first view, which is tipped by 12 degrees."""
    around, up, tip = map(math.radians, [crystal["bearing"], crystal["lean"], 12])
    x, y, z = math.cos(up) * math.cos(around), math.cos(up) * math.sin(around), math.sin(up)
    return crystal["length"] * math.hypot(x, y * math.cos(tip) - z * math.sin(tip))


def newest_of(count):
    tab.wait_for(f"JSON.parse(localStorage.cluster ?? null)?.crystals.length == {count}")
    return tab.stored("cluster")["crystals"][-1]


def scribble(chance):
    """Leaps and nudges over the first specimen, which half the time end where they began."""
    places = [(chance.randrange(400, 800), chance.randrange(200, 700))]
    for _ in range(chance.randrange(3, 12)):
        (x, y), step = places[-1], chance.choice([2, 40])
        places.append((x + chance.choice([-step, step]), y + chance.randint(-step, step)))
    return places + [(300, 150)] + chance.choice([[], places[:1]])


def stroke_with_stall(kind, places, stall_at):
    """Gives the crystal and the pencil's trail, with the page stuck from one of the places on."""
    tab.visit(address)
    tab.run(SAME_LUCK)
    pointer = Pointer(tab, kind)
    for index, place in enumerate(places):
        if index == stall_at:
            tab.post("Runtime.evaluate",
                     expression="for (const end = Date.now() + 500; Date.now() < end;);")
            time.sleep(0.05)
            pointer.send = tab.post
        (pointer.move if index else pointer.down)(place)
    pointer.up()
    return newest_of(24), pencil_trail()


def pencil_trail():
    return tab.run("document.querySelector('.trail').getAttribute('d')")


def in_window(trail):
    """The trail's places in the window's pixels, each of them once."""
    sheet = tab.box(".paper")
    pixels = min(sheet["width"], sheet["height"]) / 800
    return {(round(sheet["x"] + sheet["width"] / 2 + float(x) * pixels),
             round(sheet["y"] + sheet["height"] / 2 + float(y) * pixels))
            for x, y in re.findall(r"[ML]([-.\d]+) ([-.\d]+)", trail)}


class BusyStrokes(unittest.TestCase):
    def test_a_quick_stroke_after_another_on_a_full_sheet_and_a_slow_processor(self):
        tab.visit(address)
        for number in range(55):
            x, y = 330 + 55 * (number % 11), 450 + 70 * (number // 11)
            Pointer(tab, "mouse").drag([(x, y), (x + 20, y - 130)])
        newest_of(78)
        crowded = tab.stored("cluster")
        mouse = Pointer(tab, "mouse", waits=False)
        for places, thicknesses in [(OVAL, [30, 31, 32]), (WAVES, [36, 37, 38])] * 2:
            tab.visit(address, cluster=crowded)
            tab.call("Emulation.setCPUThrottlingRate", rate=4)
            mouse.drag([(400, 760), (500, 750), (600, 740)], pause=0.008)
            time.sleep(0.15)
            mouse.drag(places, pause=0.008)
            crystal = newest_of(80)
            tab.call("Emulation.setCPUThrottlingRate", rate=1)
            self.assertAlmostEqual(length_on_paper(crystal), 353, delta=1)
            self.assertIn(crystal["habit"]["thickness"], thicknesses)

    def test_any_stroke_counts_every_place_and_gives_one_crystal_however_busy_the_page(self):
        chance = random.Random(1)
        for kind in ["mouse", "stylus", "finger"] * 4:
            places = scribble(chance)
            stall_at = chance.randrange(len(places) - 2)
            with self.subTest(kind=kind, places=places, stall_at=stall_at):
                at_ease, _ = stroke_with_stall(kind, places, None)
                crystal, trail = stroke_with_stall(kind, places, stall_at)
                self.assertEqual(crystal, at_ease)
                self.assertEqual(in_window(trail), set(places))

    def test_a_browser_that_tells_less_still_draws_up_to_where_the_stylus_is_lifted(self):
        tab.visit(address)
        tab.run("delete PointerEvent.prototype.getCoalescedEvents")
        stylus = Pointer(tab, "stylus")
        stylus.down((450, 150))
        stylus.move((600, 190))
        stylus.place = (750, 150)
        stylus.up()
        self.assertAlmostEqual(length_on_paper(newest_of(24)), 353, delta=1)
        self.assertEqual(in_window(pencil_trail()), {(450, 150), (600, 190), (750, 150)})


with chromium.session() as (tab, address):
    unittest.main(failfast=True)
