#!/usr/bin/env python3
"""Rests a hand on the built page beside a pen, which a page test has no step for."""
import itertools
import sys
import time
import unittest

sys.dont_write_bytecode = True
import chromium
from chromium import Pointer

BALL = "document.querySelector('.ball')"
CONTROLS = "button, input, label, .ball, .paper, .print"

# All that a control could change. The pencil's trail is left out, since a pen drops a finger's.
SHOWN = """[
  window.taps, document.querySelector('.drawing').innerHTML, document.querySelector('.lens').getAttribute('transform'),
  document.querySelector('.print')?.getBoundingClientRect().toJSON(),
  [...document.querySelectorAll('[aria-pressed=true], [role=menuitem], h2, output')]
    .filter(each => each.checkVisibility()).map(each => each.innerText),
  [...document.querySelectorAll('input')].map(each => [each.value, each.checked]),
]"""

# How a touch can overlap a press of the pen, which goes from "press" to "release".
OVERLAPS = [
    "press touch lift release",
    "press touch release slide lift",
    "touch press release lift",
    "touch slide press slide lift release",
    "touch slide press cancel release",
]

CLUSTER = {"crystals": [{"habit": {"mineral": "quartz", "thickness": 30}, "length": 600,
                         "root": {"x": -200, "y": 0, "z": 0}, "bearing": 0}]}


def named(name):
    return ("[...document.querySelectorAll('button, input, label')]"
            f".find(each => (each.ariaLabel ?? each.innerText.trim()) == '{name}')")


def place_on(element, across=0.75):
    box = tab.run(f"{element}.getBoundingClientRect().toJSON()")
    return box["x"] + box["width"] * across, box["y"] + box["height"] / 2


def read(script):
    """Reads the page once it has dealt with every touch so far."""
    tab.call("Runtime.evaluate", awaitPromise=True,
             expression="new Promise(done => requestAnimationFrame(() => setTimeout(done)))")
    return tab.run(script)


def texts(selector):
    return read(f"[...document.querySelectorAll({selector!r})].map(each => each.innerText.trim())")


def click(*names):
    for name in names:
        tab.wait_for(f"!!{named(name)}")
        Pointer(tab, "mouse").drag([place_on(named(name))])


def select_a_crystal():
    tab.visit(address, cluster=CLUSTER)
    tab.run("window.taps = 0; addEventListener('click', event => taps += event.pointerType == 'touch')")
    Pointer(tab, "mouse").drag([place_on("document.querySelector('.paper')", across=0.5)])
    tab.wait_for(f"!!{named('Remove')}")


class RestingHand(unittest.TestCase):
    def test_a_touch_in_the_middle_of_a_stroke_works_no_control(self):
        controls = [BALL] + [named(name) for name in ["Overshoot", "Pyrite", "Turn", "Blank sheet"]]
        for kind, is_late, control in itertools.product(["pen", "mouse"], [False, True], controls):
            with self.subTest(kind=kind, is_late=is_late, control=control):
                tab.visit(address)
                pen, finger = Pointer(tab, kind), Pointer(tab, "finger")
                pen.down((450, 150))
                pen.move((550, 160))
                finger.down(place_on(control))
                if not is_late:
                    finger.up()
                pen.move((750, 150))
                pen.up()
                if is_late:
                    finger.up()
                self.assertEqual(texts(".shading output"), ["305°", "38°", "0"])
                self.assertEqual(texts("[aria-pressed=true]"), ["Quartz", "Draw", "Feathered"])
                self.assertEqual(texts("figcaption strong"), ["Quartz with pyrite on rock, 18 crystals"])
                self.assertEqual(tab.stored("cluster")["crystals"][-1]["habit"]["mineral"], "quartz")
                finger.drag([place_on(named("Pyrite"))])
                tab.wait_for(f"{named('Pyrite')}.ariaPressed == 'true'")

    def test_a_finger_that_was_on_the_light_leaves_it_where_it_was(self):
        tab.visit(address)
        pen, finger = Pointer(tab, "pen"), Pointer(tab, "finger")
        finger.down(place_on(BALL))
        moved = texts(".lamp output")
        self.assertNotEqual(moved, ["305°", "38°"])
        pen.down((450, 150))
        finger.move(place_on(BALL, across=0.2))
        pen.move((750, 150))
        pen.up()
        finger.up()
        self.assertEqual(texts(".lamp output"), moved)
        self.assertEqual(texts("figcaption strong"), ["Quartz with pyrite on rock, 18 crystals"])

    def test_a_finger_draws_nothing_while_the_pen_is_on_the_light(self):
        tab.visit(address)
        pen = Pointer(tab, "pen")
        pen.down(place_on(BALL))
        Pointer(tab, "finger").drag([(450, 150), (600, 150), (750, 150)])
        pen.up()
        self.assertEqual(texts("figcaption strong"), ["Quartz with pyrite on rock, 17 crystals"])

    def expect_ignored(self, place, idle_place):
        """From when a pen is pressed where it does nothing, a touch at a place changes nothing."""
        for overlap, kind in zip(OVERLAPS, itertools.cycle(["pen", "mouse"])):
            pen, finger = Pointer(tab, kind), Pointer(tab, "finger")
            steps = {"press": lambda: pen.down(idle_place), "release": pen.up,
                     "touch": lambda: finger.down(place), "lift": finger.up,
                     "slide": lambda: finger.move((finger.place[0] - 25, place[1])),
                     "cancel": lambda: tab.call("Input.dispatchTouchEvent", type="touchCancel", touchPoints=[])}
            for step in overlap.split():
                if step == "press":
                    before = read(SHOWN)
                steps[step]()
            self.assertTrue(read(SHOWN) == before, f"{overlap}, at {place}, changed the page")

    def expect_all_ignored(self, within, idle):
        places = tab.run(f"""[...document.querySelectorAll('{within} :is({CONTROLS})')]
            .map(each => each.getBoundingClientRect()).filter(box => box.width > 1)
            .map(box => [box.x + box.width * 0.6, box.y + box.height / 2])""")
        self.assertGreater(len(places), 10)
        for place in places:
            self.expect_ignored(place, place_on(f"document.querySelector('{idle}')"))

    def test_no_touch_beside_a_pen_works_any_control(self):
        select_a_crystal()
        self.expect_all_ignored("main", idle="h1")

    def test_no_touch_beside_a_pen_works_the_sheet_with_any_tool(self):
        for tool in ["Draw", "Turn", "Move"]:
            select_a_crystal()
            click(tool)
            self.expect_ignored((640, 440), place_on("document.querySelector('h1')"))

    def test_no_touch_beside_a_pen_works_the_print_or_closes_it(self):
        select_a_crystal()
        click("Save", "For print")
        tab.wait_for("!!document.querySelector('.print')")
        click("Zoom in")
        time.sleep(0.5)
        self.expect_all_ignored("dialog", idle="dialog h2")
        self.expect_ignored((100, 100), place_on("document.querySelector('dialog h2')"))

    def test_a_touch_doesnt_close_the_menu_that_the_pen_is_in(self):
        select_a_crystal()
        click("Save")
        tab.wait_for(f"!!{named('For print')}")
        pen = Pointer(tab, "pen")
        pen.down(place_on(named("For print")))
        Pointer(tab, "finger").drag([(640, 700)])
        pen.up()
        tab.wait_for("!!document.querySelector('dialog')")

    def test_what_a_finger_had_changed_outlasts_the_stroke(self):
        for control, tool in [(named("Size"), "Draw"), ("document.querySelector('.paper')", "Move")]:
            select_a_crystal()
            click(tool)
            pen, finger = Pointer(tab, "pen"), Pointer(tab, "finger")
            finger.down(place_on(control, across=0.5))
            finger.move(place_on(control, across=0.8))
            changed = read("document.querySelector('.drawing .outline').outerHTML")
            pen.drag([(450, 150), (750, 150)])
            finger.up()
            self.assertNotEqual(tab.stored("cluster")["crystals"][0]["length" if tool == "Draw" else "root"],
                                CLUSTER["crystals"][0]["length" if tool == "Draw" else "root"])
            self.assertEqual(read("document.querySelector('.drawing .outline').outerHTML"), changed)

    def test_a_hand_doesnt_scroll_the_paper_from_under_the_pen(self):
        for overlap in ["press touch", "touch press", "touch slide slide press"]:
            with self.subTest(overlap):
                tab.visit(address, cluster=CLUSTER)
                tab.call("Emulation.setDeviceMetricsOverride", width=700, height=1000,
                         deviceScaleFactor=1, mobile=False)
                pen, finger = Pointer(tab, "pen"), Pointer(tab, "finger")
                steps = {"press": lambda: pen.down((200, 400)),
                         "touch": lambda: finger.down((350, 930)),
                         "slide": lambda: finger.move((350, finger.place[1] - 30))}
                for step in f"{overlap} slide slide slide".split():
                    if step == "press":
                        before = tab.box(".paper")
                    steps[step]()
                    read("0")
                self.assertEqual(tab.box(".paper"), before)
                self.assertEqual(tab.run("scrollY") > 0, "slide" in overlap)

                # A busy page may not stop the scrolling at once, and still the stroke is level.
                tab.run("scrollBy(0, 40)")
                pen.move((500, 400))
                pen.up()
                finger.up()
                trail = read("document.querySelector('.trail').getAttribute('d')")
                self.assertEqual(len({place.split()[1] for place in trail.split("L")}), 1, trail)
                self.assertEqual(read("getComputedStyle(document.documentElement).overflowY"), "visible")

    def test_a_hand_stops_scrolling_the_controls(self):
        tab.visit(address, cluster=CLUSTER)
        tab.call("Emulation.setDeviceMetricsOverride", width=1280, height=400,
                 deviceScaleFactor=1, mobile=False)
        pen, finger, scrolled = Pointer(tab, "pen"), Pointer(tab, "finger"), []
        finger.down((1100, 370))
        for y in [340, 310, 280, 250]:
            finger.move((1100, y))
            scrolled.append(read("document.querySelector('.settings').scrollTop"))
            if y == 310:
                pen.down((450, 150))
                read("0")
        pen.up()
        finger.up()
        self.assertTrue(0 < scrolled[1] == scrolled[3], scrolled)

    def test_the_sheet_lets_go_of_a_finger_even_if_what_it_landed_on_has_gone(self):
        tab.visit(address, cluster=CLUSTER)
        finger = Pointer(tab, "finger")
        finger.down((640, 440))
        tab.run(f"{named('Tint')}.click()")
        self.assertEqual(texts(".drawing .tints"), [])
        Pointer(tab, "pen").drag([place_on(BALL)])
        finger.up()
        finger.drag([(450, 150), (600, 150), (750, 150)])
        self.assertEqual(texts("figcaption strong"), ["Quartz, 2 crystals"])

    def test_a_finger_on_a_menu_that_the_pen_closes_taps_nothing_under_it(self):
        select_a_crystal()
        click("Save")
        tab.wait_for(f"!!{named('For print')}")
        finger = Pointer(tab, "finger")
        finger.down(place_on(named("Tinted plate (SVG)"), across=0.5))
        Pointer(tab, "pen").drag([place_on("document.querySelector('h1')", across=0.1)])
        tab.wait_for(f"!{named('For print')}")
        finger.up()
        self.assertEqual(read("taps"), 0)

    def test_fingers_work_again_when_the_page_never_hears_the_mouse_let_go(self):
        for button, buttons in [("right", 2), ("left", 1)]:
            tab.visit(address)
            x, y = place_on("document.querySelector('h1')")
            tab.call("Input.dispatchMouseEvent", type="mousePressed", x=x, y=y, button=button, buttons=buttons, clickCount=1)
            if button == "left":
                tab.call("Input.dispatchMouseEvent", type="mouseMoved", x=x + 9, y=y)
            Pointer(tab, "finger").drag([place_on(named("Pyrite"))])
            tab.wait_for(f"{named('Pyrite')}.ariaPressed == 'true'")

    def test_the_light_doesnt_follow_a_pen_that_only_hovers_after_a_finger_held_it(self):
        tab.visit(address)
        finger = Pointer(tab, "finger")
        finger.down(place_on(BALL))
        moved = texts(".lamp output")
        x, y = place_on(BALL, across=0.2)
        Pointer(tab, "pen").drag([(450, 150), (750, 150)])
        finger.up()
        tab.call("Input.dispatchMouseEvent", type="mouseMoved", x=x, y=y, pointerType="pen")
        self.assertEqual(texts(".lamp output"), moved)

    def test_a_pen_takes_over_the_control_that_a_finger_is_on(self):
        for control, readings in [(BALL, ".lamp output"), (named("Overshoot"), ".shading > .slider output")]:
            found = []
            for has_finger in [False, True]:
                tab.visit(address, cluster=CLUSTER)
                pen, finger = Pointer(tab, "pen"), Pointer(tab, "finger")
                if has_finger:
                    finger.down(place_on(control, across=0.9))
                pen.down(place_on(control, across=0.6))
                if has_finger:
                    finger.up()
                pen.move(place_on(control, across=0.3))
                pen.up()
                found.append(texts(readings))
            self.assertEqual(*found)


with chromium.session() as (tab, address):
    unittest.main(failfast=True)
