#!/usr/bin/env python3
"""Rests a hand on the built page beside a stylus, which a page test has no step for."""
import itertools
import sys
import unittest

sys.dont_write_bytecode = True
import chromium
from chromium import ONE_QUARTZ, Pointer, first, named

BALL = first(".ball")
OUTLINE = first(".drawing .outline") + ".outerHTML"


def caption():
    return tab.texts("figcaption strong")[0]


class RestingHand(unittest.TestCase):
    def test_a_touch_in_the_middle_of_a_stroke_works_no_control(self):
        controls = [BALL] + [named(name) for name in ["Overshoot", "Pyrite", "Turn", "Blank sheet"]]
        kinds = ["stylus", "mouse"]
        for kind, is_late, control in itertools.product(kinds, [False, True], controls):
            with self.subTest(kind=kind, is_late=is_late, control=control):
                tab.visit(address)
                stylus, finger = Pointer(tab, kind), Pointer(tab, "finger")
                stylus.down((450, 150))
                stylus.move((550, 160))
                finger.down(tab.place_on(control))
                if not is_late:
                    finger.up()
                stylus.move((750, 150))
                stylus.up()
                if is_late:
                    finger.up()
                self.assertEqual(tab.texts(".shading output"), ["305°", "38°", "0"])
                self.assertEqual(tab.texts("[aria-pressed=true]"), ["Quartz", "Draw", "Feathered"])
                self.assertEqual(caption(), "Quartz with pyrite on rock, 18 crystals")
                newest = tab.stored("cluster")["crystals"][-1]
                self.assertEqual(newest["habit"]["mineral"], "quartz")
                finger.drag([tab.place_on(named("Pyrite"))])
                tab.wait_for(f"{named('Pyrite')}.ariaPressed == 'true'")

    def test_a_finger_that_was_on_the_light_leaves_it_where_it_was(self):
        tab.visit(address)
        stylus, finger = Pointer(tab, "stylus"), Pointer(tab, "finger")
        finger.down(tab.place_on(BALL))
        moved = tab.texts(".lamp output")
        self.assertNotEqual(moved, ["305°", "38°"])
        stylus.down((450, 150))
        finger.move(tab.place_on(BALL, across=0.2))
        stylus.move((750, 150))
        stylus.up()
        finger.up()
        self.assertEqual(tab.texts(".lamp output"), moved)
        self.assertEqual(caption(), "Quartz with pyrite on rock, 18 crystals")

    def test_a_finger_draws_nothing_while_the_stylus_is_on_the_light(self):
        tab.visit(address)
        stylus = Pointer(tab, "stylus")
        stylus.down(tab.place_on(BALL))
        Pointer(tab, "finger").drag([(450, 150), (600, 150), (750, 150)])
        stylus.up()
        self.assertEqual(caption(), "Quartz with pyrite on rock, 17 crystals")

    def test_what_a_finger_had_changed_outlasts_the_stroke(self):
        for control, tool, field in [(named("Size"), "Draw", "length"),
                                     (first(".paper"), "Move", "root")]:
            tab.visit(address, cluster=ONE_QUARTZ)
            Pointer(tab, "mouse").drag([(640, 440)])
            tab.click(tool)
            stylus, finger = Pointer(tab, "stylus"), Pointer(tab, "finger")
            finger.down(tab.place_on(control, across=0.5))
            finger.move(tab.place_on(control, across=0.8))
            changed = tab.read(OUTLINE)
            stylus.drag([(450, 150), (750, 150)])
            finger.up()
            self.assertNotEqual(tab.stored("cluster")["crystals"][0][field],
                                ONE_QUARTZ["crystals"][0][field])
            self.assertEqual(tab.read(OUTLINE), changed)

    def test_a_crystal_stays_where_a_finger_had_moved_it_which_is_one_step_to_undo(self):
        tab.visit(address)
        tab.click("Blank sheet")
        Pointer(tab, "mouse").drag([(450, 450), (750, 450)])
        tab.click("Move")
        drawn = tab.stored("cluster")["crystals"]
        stylus, finger = Pointer(tab, "stylus"), Pointer(tab, "finger")
        finger.down((600, 450))  # This also ends the crystal's growing.
        tab.settle()
        top = tab.box(".drawing")["y"]
        finger.move((600, 550))
        stylus.down(tab.place_on(first("h1")))
        finger.move((600, 650))
        stylus.up()
        finger.move((600, 700))
        finger.up()
        tab.settle()
        self.assertAlmostEqual(tab.box(".drawing")["y"] - top, 100, delta=0.1)
        tab.click("Undo")
        tab.settle()
        self.assertEqual(tab.stored("cluster")["crystals"], drawn)

    def test_a_stylus_takes_the_sheet_over_from_a_mouse_that_is_still_down(self):
        tab.visit(address, cluster=ONE_QUARTZ)
        Pointer(tab, "mouse").down((450, 700))
        Pointer(tab, "stylus").drag([(450, 150), (600, 150), (750, 150)])
        self.assertEqual(caption(), "Quartz, 2 crystals")

    def test_a_hand_doesnt_scroll_the_paper_from_under_the_stylus(self):
        for overlap in ["press touch", "touch press", "touch slide slide press"]:
            with self.subTest(overlap):
                tab.visit(address, cluster=ONE_QUARTZ)
                tab.resize(700, 1000)
                stylus, finger = Pointer(tab, "stylus"), Pointer(tab, "finger")
                steps = {"press": lambda: stylus.down((200, 400)),
                         "touch": lambda: finger.down((350, 930)),
                         "slide": lambda: finger.move((350, finger.place[1] - 30))}
                for step in f"{overlap} slide slide slide".split():
                    if step == "press":
                        before = tab.box(".paper")
                    steps[step]()
                    tab.settle()  # Scrolling, and the lock on it, each take a frame to show.
                self.assertEqual(tab.box(".paper"), before)
                self.assertEqual(tab.run("scrollY") > 0, "slide" in overlap)

                # A busy page may not stop the scrolling at once, and still the stroke is level.
                tab.run("scrollBy(0, 40)")
                stylus.move((500, 400))
                stylus.up()
                finger.up()
                trail = tab.read("document.querySelector('.trail').getAttribute('d')")
                self.assertEqual(len({place.split()[1] for place in trail.split("L")}), 1, trail)
                overflow = tab.read("getComputedStyle(document.documentElement).overflowY")
                self.assertEqual(overflow, "visible")

    def test_a_hand_stops_scrolling_the_controls(self):
        tab.visit(address, cluster=ONE_QUARTZ)
        tab.resize(1280, 400)
        stylus, finger, scrolled = Pointer(tab, "stylus"), Pointer(tab, "finger"), []
        finger.down((1100, 370))
        for y in [340, 310, 280, 250]:
            finger.move((1100, y))
            scrolled.append(tab.read("document.querySelector('.settings').scrollTop"))
            if y == 310:
                stylus.down((450, 150))
                tab.settle()  # The lock has to be drawn before it can stop the next slide.
        stylus.up()
        finger.up()
        self.assertTrue(0 < scrolled[1] == scrolled[3], scrolled)

    def test_the_sheet_lets_go_of_a_finger_even_if_what_it_landed_on_has_gone(self):
        tab.visit(address, cluster=ONE_QUARTZ)
        finger = Pointer(tab, "finger")
        self.assertTrue(tab.run("document.elementFromPoint(640, 440).matches('.tints path')"))
        finger.down((640, 440))
        tab.run(f"{named('Tint')}.click()")
        self.assertEqual(tab.texts(".drawing .tints"), [])
        Pointer(tab, "stylus").drag([tab.place_on(BALL)])
        finger.up()
        finger.drag([(450, 150), (600, 150), (750, 150)])
        self.assertEqual(caption(), "Quartz, 2 crystals")

    def test_fingers_work_again_when_the_page_never_hears_the_mouse_let_go(self):
        for button in ["right", "left"]:
            tab.visit(address)
            x, y = tab.place_on(first("h1"))
            mouse = Pointer(tab, "mouse", button)
            mouse.down((x, y))
            if button == "left":
                mouse.hover((x + 9, y))
            Pointer(tab, "finger").drag([tab.place_on(named("Pyrite"))])
            tab.wait_for(f"{named('Pyrite')}.ariaPressed == 'true'")

    def test_the_light_doesnt_follow_a_stylus_that_only_hovers_after_a_finger_held_it(self):
        tab.visit(address)
        finger = Pointer(tab, "finger")
        finger.down(tab.place_on(BALL))
        moved = tab.texts(".lamp output")
        Pointer(tab, "stylus").drag([(450, 150), (750, 150)])
        finger.up()
        Pointer(tab, "stylus").hover(tab.place_on(BALL, across=0.2))
        self.assertEqual(tab.texts(".lamp output"), moved)

    def test_a_stylus_takes_over_the_control_that_a_finger_is_on(self):
        for control, readings in [(BALL, ".lamp output"),
                                  (named("Overshoot"), ".shading > .slider output")]:
            found = []
            for has_finger in [False, True]:
                tab.visit(address, cluster=ONE_QUARTZ)
                stylus, finger = Pointer(tab, "stylus"), Pointer(tab, "finger")
                if has_finger:
                    finger.down(tab.place_on(control, across=0.9))
                stylus.down(tab.place_on(control, across=0.6))
                if has_finger:
                    finger.up()
                stylus.move(tab.place_on(control, across=0.3))
                stylus.up()
                found.append(tab.texts(readings))
            self.assertEqual(*found)


with chromium.session() as (tab, address):
    unittest.main(failfast=True)
