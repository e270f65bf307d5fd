#!/usr/bin/env python3
"""Drags the built page with the right and middle buttons, which a page test has no step for."""
import json
import sys
import unittest

sys.dont_write_bytecode = True
import chromium

HELD = {"left": 1, "right": 2, "middle": 4}
TOOLS = ["Draw", "Turn", "Move"]

# One crystal, whose center is in the middle of the sheet, where each drag starts.
CLUSTER = json.dumps({"crystals": [{
    "habit": {"mineral": "quartz", "thickness": 30},
    "length": 300, "root": {"x": -150, "y": 0, "z": 0}, "bearing": 0,
}]})


class MouseButtons(unittest.TestCase):
    def open_with(self, tool):
        tab.call("Page.navigate", url=f"{address}/icon.svg")
        tab.run(f"localStorage.clear(); localStorage.cluster = {json.dumps(CLUSTER)}")
        tab.call("Page.navigate", url=address)
        tab.wait_for("!!document.querySelector('.drawing .outline')")
        tab.run(f"document.querySelectorAll('.tools button')[{TOOLS.index(tool)}].click()")
        tab.wait_for(f"!!document.querySelector('.paper.tool-{tool.lower()}')")
        self.sheet = tab.run("document.querySelector('.paper').getBoundingClientRect().toJSON()")

    def drag(self, button, right, down, over=None):
        box = over or self.sheet
        x, y = box["x"] + box["width"] / 2, box["y"] + box["height"] / 2
        for kind, share in [("Pressed", 0), ("Moved", 0.5), ("Moved", 1), ("Released", 1)]:
            tab.call("Input.dispatchMouseEvent", type=f"mouse{kind}", button=button, clickCount=1,
                     buttons=0 if kind == "Released" else HELD[button],
                     x=x + right * share, y=y + down * share)

    def expect_camera(self, yaw, pitch, right, down):
        """Expects the camera to have come to this, and the crystals not to have changed."""
        camera = json.loads(tab.wait_for("localStorage.camera"))
        found = [camera["yaw"], camera["pitch"], camera["shift"]["x"], camera["shift"]["y"]]
        for number, expected in zip(found, [yaw, pitch, right, down]):
            self.assertAlmostEqual(number, expected, delta=0.01, msg=camera)
        self.assertEqual(camera["zoom"], 1)
        self.assertEqual(tab.run("localStorage.cluster"), CLUSTER)

    def test_the_right_button_turns_with_any_tool(self):
        for tool in TOOLS:
            with self.subTest(tool):
                self.open_with(tool)
                self.drag("right", 100, 50)
                self.expect_camera(yaw=40, pitch=12 + 20, right=0, down=0)

    def test_the_middle_button_slides_the_paper_with_any_tool(self):
        for tool in TOOLS:
            with self.subTest(tool):
                self.open_with(tool)
                self.drag("middle", 100, -50)
                pixel = 800 / min(self.sheet["width"], self.sheet["height"])
                self.expect_camera(yaw=0, pitch=12, right=100 * pixel, down=-50 * pixel)

    def test_the_right_button_opens_no_menu(self):
        self.open_with("Draw")
        tab.run("addEventListener('contextmenu', event => window.menu = event)")
        self.drag("right", 100, 50)
        tab.wait_for("!!window.menu")
        self.assertTrue(tab.run("menu.defaultPrevented"))

    def test_no_menu_takes_the_release_from_the_light(self):
        self.open_with("Draw")
        ball = tab.run("document.querySelector('.ball').getBoundingClientRect().toJSON()")
        tab.run("addEventListener('contextmenu', event => window.menu = event)")
        self.drag("right", 10, 10, over=ball)
        tab.wait_for("!!window.menu")
        self.assertTrue(tab.run("menu.defaultPrevented"))

    def test_the_left_button_still_draws_afterward(self):
        self.open_with("Draw")
        for button in ["right", "middle", "left"]:
            self.drag(button, 100, 50)
        tab.wait_for("JSON.parse(localStorage.cluster).crystals.length == 2")


with chromium.session() as (tab, address):
    unittest.main(failfast=True)
