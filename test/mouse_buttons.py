#!/usr/bin/env python3
"""Drags the built page with the right and middle buttons, which a page test has no step for."""
import json
import sys
import unittest

sys.dont_write_bytecode = True
import chromium
from chromium import ONE_QUARTZ, Pointer, first

TOOLS = ["Draw", "Turn", "Move"]


def open_with(tool):
    tab.visit(address, cluster=ONE_QUARTZ)
    tab.click(tool)
    tab.wait_for(f"!!{first(f'.paper.tool-{tool.lower()}')}")


def drag_from_middle(selector, button, right, down):
    x, y = tab.place_on(first(selector), across=0.5)
    places = [(x + right * share, y + down * share) for share in [0, 0.5, 1]]
    Pointer(tab, "mouse", button).drag(places)


class MouseButtons(unittest.TestCase):
    def expect_camera(self, yaw, pitch, right, down):
        """Expects the camera to have come to this, and the crystals not to have changed."""
        camera = json.loads(tab.wait_for("localStorage.camera"))
        found = [camera["yaw"], camera["pitch"], camera["shift"]["x"], camera["shift"]["y"]]
        for number, expected in zip(found, [yaw, pitch, right, down]):
            self.assertAlmostEqual(number, expected, delta=0.01, msg=camera)
        self.assertEqual(camera["zoom"], 1)
        self.assertEqual(tab.stored("cluster"), ONE_QUARTZ)

    def test_the_right_button_turns_with_any_tool(self):
        for tool in TOOLS:
            with self.subTest(tool):
                open_with(tool)
                drag_from_middle(".paper", "right", 100, 50)
                self.expect_camera(yaw=40, pitch=12 + 20, right=0, down=0)

    def test_the_middle_button_slides_the_paper_with_any_tool(self):
        for tool in TOOLS:
            with self.subTest(tool):
                open_with(tool)
                drag_from_middle(".paper", "middle", 100, -50)
                sheet = tab.box(".paper")
                pixel = 800 / min(sheet["width"], sheet["height"])
                self.expect_camera(yaw=0, pitch=12, right=100 * pixel, down=-50 * pixel)

    def test_the_right_button_opens_no_menu(self):
        open_with("Draw")
        tab.run("addEventListener('contextmenu', event => window.menu = event)")
        drag_from_middle(".paper", "right", 100, 50)
        tab.wait_for("!!window.menu")
        self.assertTrue(tab.run("menu.defaultPrevented"))

    def test_no_menu_takes_the_release_from_the_light(self):
        open_with("Draw")
        tab.run("addEventListener('contextmenu', event => window.menu = event)")
        drag_from_middle(".ball", "right", 10, 10)
        tab.wait_for("!!window.menu")
        self.assertTrue(tab.run("menu.defaultPrevented"))

    def test_the_left_button_still_draws_afterward(self):
        open_with("Draw")
        for button in ["right", "middle", "left"]:
            drag_from_middle(".paper", button, 100, 50)
        tab.wait_for("JSON.parse(localStorage.cluster).crystals.length == 2")


with chromium.session() as (tab, address):
    unittest.main(failfast=True)
