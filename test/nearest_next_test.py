#!/usr/bin/env python3
"""Tests the old planner by itself."""

import sys
import unittest
from pathlib import Path

sys.dont_write_bytecode = True
sys.path.insert(0, str(Path(__file__).resolve().parent.parent / "legacy"))

from nearest_next import Day, Road, RoadMap, Sight, plan

ROADS = [
    Road(("Town", "Falls"), 20, []),
    Road(("Falls", "Beach"), 30, []),
    Road(("Beach", "Town"), 25, ["car"]),
    Road(("Beach", "Hut"), 10, ["car", "4x4"]),
]
PLACES = ["Town", "Falls", "Beach", "Hut"]


def order_for(sights, arrive_by=1200, sunset=900):
    day = Day("Town", 540, "Town", arrive_by, 660, sunset, sights)
    return plan(day, RoadMap(ROADS, "car").drive_times(PLACES))


class Drives(unittest.TestCase):
    def test_a_closed_road_means_a_detour(self):
        self.assertEqual(RoadMap(ROADS, "4x4").route("Town", "Beach"), [2])
        self.assertEqual(RoadMap(ROADS, "car").route("Town", "Beach"), [0, 1])

    def test_a_place_can_be_cut_off(self):
        times = RoadMap(ROADS, "car").drive_times(PLACES)
        self.assertEqual(times["Beach"], {"Town": 50, "Falls": 30, "Beach": 0, "Hut": None})
        self.assertIsNone(RoadMap(ROADS, "car").route("Town", "Hut"))

    def test_a_road_is_open_to_vehicles_that_it_does_not_name(self):
        self.assertEqual(RoadMap(ROADS, "truck").route("Town", "Hut"), [2, 3])


class Plans(unittest.TestCase):
    def test_the_nearest_sight_comes_next(self):
        sights = [Sight("Beach", 30, True), Sight("Hut", 30, True), Sight("Falls", 30, True)]
        self.assertEqual(order_for(sights), [2, 0])

    def test_a_tie_goes_to_the_first_listed(self):
        self.assertEqual(order_for([Sight("Falls", 50, True), Sight("Falls", 10, True)]), [0, 1])

    def test_an_outdoor_visit_waits_for_sunrise_and_ends_by_sunset(self):
        self.assertEqual(order_for([Sight("Falls", 30, True)], sunset=690), [0])
        self.assertEqual(order_for([Sight("Falls", 30, True)], sunset=689), [])
        self.assertEqual(order_for([Sight("Falls", 400, False)], sunset=689), [0])

    def test_the_lodging_is_reached_on_time(self):
        self.assertEqual(order_for([Sight("Falls", 30, False)], arrive_by=610), [0])
        self.assertEqual(order_for([Sight("Falls", 30, False)], arrive_by=609), [])

    def test_a_visit_lies_within_one_span(self):
        self.assertEqual(order_for([Sight("Falls", 30, False, open=[(500, 590)])]), [0])
        self.assertEqual(order_for([Sight("Falls", 30, False, open=[(500, 589), (590, 619)])]), [])
        self.assertEqual(order_for([Sight("Falls", 30, False, open=[])]), [])

    def test_the_nearest_sight_is_waited_for(self):
        sights = [Sight("Beach", 30, True), Sight("Falls", 30, False, starts=[559, 850])]
        self.assertEqual(order_for(sights), [1])

    def test_a_sight_fits_only_if_every_booking_can_be_kept_after_it(self):
        booked = [Sight("Town", 30, False, booked=800), Sight("Beach", 30, False, booked=650)]
        self.assertEqual(order_for(booked + [Sight("Falls", 60, False)]), [2, 1, 0])
        self.assertEqual(order_for(booked + [Sight("Falls", 61, False)]), [1, 2, 0])
        self.assertEqual(order_for(booked + [Sight("Falls", 71, False)]), [1, 0, 2])


if __name__ == "__main__":
    unittest.main()
