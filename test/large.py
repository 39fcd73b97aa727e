#!/usr/bin/env python3
"""Runs the built program on large sites: estates, fires that spread through many stacks, buildings
with thousands of windows, and the most points that it accepts.
"""
import json
import os
import re
import subprocess
import time
import xml.etree.ElementTree

from estate import estate as fenced_estate

MATERIALS = {"cladding": 15, "glass": 10, "timber": 12.6}


def survey(title, site, *options):
    start = time.monotonic()
    ran = subprocess.run([os.environ["PROGRAM"], "-", *options], input=json.dumps(site),
                         capture_output=True, encoding="utf-8")
    print(f"{title}: {time.monotonic() - start:.2f} s")
    assert ran.stderr == "", ran.stderr
    return ran


def survey_rounded(site, unrounded, round_to):
    """Checks the report against the `unrounded` one, and returns a site of the moved stacks."""
    ran = survey(f"the same, rounded to {round_to} m", {**site, "round_to": round_to})
    advice = r"  (MOVE it|NO POSITION|  Its corners).*\n"
    assert ran.returncode == unrounded.returncode
    assert re.sub(advice, "", ran.stdout) == re.sub(advice, "", unrounded.stdout)
    stacks = []
    for each, finding in zip(site["stacks"], ran.stdout.split(" burns:\n")[1:]):
        if move := re.search(r"MOVE it (.*)\n +Its corners would be (.*)", finding):
            legs = {way: round(100 * float(n)) for n, way in re.findall(r"(\S+) m (\w+)", move[1])}
            assert all(leg % round(100 * round_to) == 0 for leg in legs.values())
            east = (legs.get("east", 0) - legs.get("west", 0)) / 100
            north = (legs.get("north", 0) - legs.get("south", 0)) / 100
            corners = [[round(x + east, 3), round(y + north, 3)] for x, y in each["corners"]]
            assert sorted(json.loads(move[2])) == sorted(corners)
            stacks.append({**each, "corners": corners})
    return {**site, "stacks": stacks}


def after_every_move(site, ran):
    """Enters the corners just as they're printed. Every stack has to have been given a move."""
    moved = re.findall(r"Its corners would be (.*)", ran.stdout)
    assert len(moved) == len(site["stacks"])
    return {**site, "stacks": [{**each, "corners": json.loads(corners)}
                               for each, corners in zip(site["stacks"], moved)]}


def expect_harmful(ran, harmful, fires):
    assert ran.returncode == 1 and ran.stdout.endswith(f"a wall: {harmful} of {fires}\n")


def expect_no_harm_or_spread(site):
    ran = survey("the same, after the moves", site)
    assert ran.returncode == 0 and "spreads" not in ran.stdout


def wall(name, left, right, facing, height, window_count=0):
    windows = [{"name": f"Window {i}", "along": 2 + 4.83 * i, "sill": 1.05, "width": 2,
                "height": 1.5, "material": "glass"} for i in range(window_count)]
    return {"name": name, "left": left, "right": right, "facing": facing, "height": height,
            "material": "cladding", "parts": windows}


def stack(name, x, y):
    corners = [[x, y], [x + 5, y], [x + 5, y - 4], [x, y - 4]]
    return {"name": name, "corners": corners, "flame_height": 6, "power": 100}


def timber(name, x, y):
    return {**stack(name, x, y), "material": "timber", "height": 3}


def terrace(stacks):
    """Fifty walls in a line, at 5 cm."""
    return {"materials": MATERIALS, "spacing": 0.05, "stacks": stacks,
            "walls": [wall(f"Wall {i}", [14 * i, 0], [14 * i + 14, 0], "south", 10, 2)
                      for i in range(50)]}


def timber_row(count):
    """Every fire in this row burns all of it."""
    return terrace([timber(f"Stack {i}", 7 * i, -5) for i in range(count)])


def check_open_estate():
    """Ten warehouses of 100 by 40 by 12 m, at UTM coordinates, with ten stacks along each."""
    site = {"materials": MATERIALS, "walls": [], "stacks": []}
    for n in range(10):
        x, y = 500_000 + 130 * (n % 5), 5_700_000 + 90 * (n // 5)
        corners = [[x, y], [x + 100, y], [x + 100, y + 40], [x, y + 40]]
        for i, facing in enumerate(["south", "east", "north", "west"]):
            site["walls"].append(wall(f"Unit {n} {facing}", corners[i], corners[(i + 1) % 4],
                                      facing, 12, 8 if i % 2 else 20))
        site["stacks"] += [stack(f"Stack {n}.{i}", x + 10 * i, y - i / 2) for i in range(10)]

    ran = survey("100 stacks and 40 walls", site, "--svg", "estate.svg")
    expect_harmful(ran, 100, 100)
    xml.etree.ElementTree.parse("estate.svg")
    expect_no_harm_or_spread(after_every_move(site, ran))


def check_fenced_estate():
    """Most of the stacks in the shallow yards have nowhere to go."""
    site = fenced_estate()
    ran = survey("12 warehouses with fenced yards", site, "--svg", "fenced.svg")
    expect_harmful(ran, 96, 108)
    assert (ran.stdout.count("MOVE it"), ran.stdout.count("NO POSITION")) == (69, 27)
    xml.etree.ElementTree.parse("fenced.svg")
    for round_to in [0.01, 0.5, 10]:
        moved = survey_rounded(site, ran, round_to)
        assert survey("the stacks that moved", moved).returncode == 0


def check_farthest_search():
    """With the coarsest rounding, a fence seldom ends the search along a line."""
    site = {**fenced_estate(), "max_move": 10_000}
    survey_rounded(site, survey("the fenced yards, searched for 10 km", site), 10)


def check_estate_that_lights_its_stacks():
    """Each warehouse's own windows light its stacks. They stay in their wall, to the centimeter."""
    site = fenced_estate()
    site["materials"]["timber"] = 12.6
    for each in site["stacks"]:
        each.update(material="timber", height=3)
    for building in site["buildings"]:
        for each in building["rectangles"]:
            each.update({end: [round(n, 2) for n in each[end]] for end in ["left", "right"]})

    ran = survey("the fenced yards, with timber stacks", site, "--no-maps")
    expect_harmful(ran, 108, 108)
    assert "The separation is 0 m" not in ran.stdout
    assert len(re.findall(r"with the fire [\d.]+ m south", ran.stdout)) == 108


def check_most_points_on_a_wall():
    """20,000 columns by 10,000 rows."""
    site = {"materials": MATERIALS, "spacing": 0.001, "stacks": [stack("Stack", 7, -2)],
            "walls": [wall("Wall", [0, 0], [19.999, 0], "south", 9.999)]}
    ran = survey("200 million points", site, "--svg", "largest.svg")
    assert ran.returncode == 1

    # The textbook formula gives 69.54 kW/m² at 2 m, 15.07 at 7.3 m and 14.73 at 7.4 m.
    assert " 69.5 kW/m²" in ran.stdout and "MOVE it 5.4 m south." in ran.stdout


def check_most_points_on_stacks():
    """Nearly all of the 200 million points are on the sides of two stacks."""
    stacks = [{**timber(name, x, -2), "height": 5.49} for name, x in [("A", 4), ("B", 11)]]
    site = {"materials": MATERIALS, "spacing": 0.001, "stacks": stacks,
            "walls": [wall("Wall", [9, 0], [11, 0], "south", 1)]}
    ran = survey("200 million points on stacks", site, "--no-maps")
    assert ran.returncode == 1
    assert ran.stdout.count("It spreads to") == ran.stdout.count("MOVE it") == 2


def check_longest_wall():
    """It has 4,000 of a building's rectangles and 2,000 stacks, all 3 cm into it."""
    rectangles = [{"left": [2.5 * i + 2, 0.03], "right": [2.5 * i, 0.03], "facing": "north",
                   "height": 3, "power": 50 + i % 100} for i in range(4000)]
    site = {"materials": MATERIALS, "spacing": 5, "max_move": 1,
            "walls": [wall("Wall", [0, 0], [10_000, 0], "south", 6)],
            "buildings": [{"name": "Mill", "rectangles": rectangles}],
            "stacks": [stack(f"Stack {i}", 5 * i - 1, 0.03) for i in range(2000)]}
    ran = survey("a 10 km wall with 6,000 things against it", site, "--no-maps")
    expect_harmful(ran, 2001, 2001)
    assert ran.stdout.count("The separation is 0 m.") == 2001


def check_windows_that_stay_put():
    """A slanted wall has 2,000 of a mill's windows in it, to the centimeter, which all burn on."""
    def slanted(x, y):
        return [round((40 * x - 9 * y) / 41, 2), round((9 * x + 40 * y) / 41, 2)]

    lines = [((28, -6), (20, -6), "north", 0, 4)]
    lines += [((2.5 * i, 0), (2.5 * i + 1.5, 0), "south", 2 * floor, 1.5)
              for i in range(40) for floor in range(50)]
    rectangles = [{"left": slanted(*left), "right": slanted(*right), "facing": facing, "base": base,
                   "height": height, "power": 168} for left, right, facing, base, height in lines]
    site = {"materials": MATERIALS, "buildings": [{"name": "Mill", "rectangles": rectangles}],
            "walls": [wall("Wall", slanted(0, 0), slanted(100, 0), "south", 100)]}
    ran = survey("2,000 windows that stay put", site, "--no-maps")
    assert "with the fire 4 m south and 0.9 m east" in ran.stdout
    assert "The separation is 0 m" not in ran.stdout


def check_timber_row():
    site = timber_row(100)
    ran = survey("100 timber stacks in a row, along 50 walls", site, "--svg", "row.svg")
    expect_harmful(ran, 100, 100)
    assert ran.stdout.count("It spreads to") == 100 and ran.stdout.count("is VULNERABLE") == 5000
    expect_no_harm_or_spread(after_every_move(site, ran))


def check_timber_row_in_round_figures():
    site = timber_row(20)
    moved = survey_rounded(site, survey("20 timber stacks in a row", site), 1)
    assert len(moved["stacks"]) == 20
    expect_no_harm_or_spread(moved)


def check_timber_block():
    site = terrace([timber(f"Stack {i}", 300 + 6 * (i % 10), -5 - 5 * (i // 10))
                    for i in range(100)])
    ran = survey("100 timber stacks in a block", site, "--svg", "block.svg")
    expect_harmful(ran, 100, 100)
    assert ran.stdout.count("MOVE it") + ran.stdout.count("NO POSITION") == 100


if __name__ == "__main__":
    check_open_estate()
    check_fenced_estate()
    check_farthest_search()
    check_estate_that_lights_its_stacks()
    check_most_points_on_a_wall()
    check_most_points_on_stacks()
    check_longest_wall()
    check_windows_that_stay_put()
    check_timber_row()
    check_timber_row_in_round_figures()
    check_timber_block()
