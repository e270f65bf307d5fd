#!/usr/bin/env python3
"""Rests a hand on the built page beside a pen, which a page test has no step for."""
import itertools
import sys
import time
import unittest

sys.dont_write_bytecode = True
import chromium
from chromium import Pointer

BALL = "document.querySelector('.ball')"


def named(name):
    return ("[...document.querySelectorAll('button, input')]"
            f".find(each => (each.ariaLabel ?? each.innerText.trim()) == '{name}')")


def place_on(element, across=0.75):
    box = tab.run(f"{element}.getBoundingClientRect().toJSON()")
    return box["x"] + box["width"] * across, box["y"] + box["height"] / 2


def texts(selector):
    """Reads the page once it has dealt with every touch so far."""
    tab.call("Runtime.evaluate", awaitPromise=True,
             expression="new Promise(done => requestAnimationFrame(() => setTimeout(done)))")
    return tab.run(f"[...document.querySelectorAll({selector!r})].map(each => each.innerText.trim())")


class RestingHand(unittest.TestCase):
    def test_a_touch_in_the_middle_of_a_stroke_works_no_control(self):
        controls = [BALL] + [named(name) for name in ["Overshoot", "Pyrite", "Turn", "Blank sheet"]]
        for kind, is_late, control in itertools.product(["pen", "mouse"], [False, True], controls):
            with self.subTest(kind=kind, is_late=is_late, control=control):
                tab.visit(address)
                pen, finger = Pointer(tab, kind), Pointer(tab, "finger")
                pen.down((450, 150))
                pen.move((550, 160))
                finger.down(place_on(control))
                if not is_late:
                    finger.up()
                pen.move((750, 150))
                pen.up()
                if is_late:
                    finger.up()
                self.assertEqual(texts(".shading output"), ["305°", "38°", "0"])
                self.assertEqual(texts("[aria-pressed=true]"), ["Quartz", "Draw", "Feathered"])
                self.assertEqual(texts("figcaption strong"), ["Quartz with pyrite on rock, 18 crystals"])
                self.assertEqual(tab.stored("cluster")["crystals"][-1]["habit"]["mineral"], "quartz")
                finger.drag([place_on(named("Pyrite"))])
                tab.wait_for(f"{named('Pyrite')}.ariaPressed == 'true'")

    def test_a_finger_that_was_on_the_light_leaves_it_where_it_was(self):
        tab.visit(address)
        pen, finger = Pointer(tab, "pen"), Pointer(tab, "finger")
        finger.down(place_on(BALL))
        moved = texts(".lamp output")
        self.assertNotEqual(moved, ["305°", "38°"])
        pen.down((450, 150))
        finger.move(place_on(BALL, across=0.2))
        pen.move((750, 150))
        pen.up()
        finger.up()
        self.assertEqual(texts(".lamp output"), moved)
        self.assertEqual(texts("figcaption strong"), ["Quartz with pyrite on rock, 18 crystals"])

    def test_a_finger_draws_nothing_while_the_pen_is_on_the_light(self):
        tab.visit(address)
        pen = Pointer(tab, "pen")
        pen.down(place_on(BALL))
        Pointer(tab, "finger").drag([(450, 150), (600, 150), (750, 150)])
        pen.up()
        self.assertEqual(texts("figcaption strong"), ["Quartz with pyrite on rock, 17 crystals"])


with chromium.session() as (tab, address):
    unittest.main(failfast=True)
