"""Describes an industrial estate of 12 warehouses, which is the load that the program is tuned on.

`python3 test/estate.py [SEED]` prints it as a site file.
"""
import json
import math
import random
import sys

LENGTH, WIDTH, HEIGHT = 100, 40, 12
FOOTPRINT = [(0, 0), (LENGTH, 0), (LENGTH, WIDTH), (0, WIDTH)]


def estate(seed=1):
    rng = random.Random(seed)
    site = {"spacing": 0.05, "materials": {"panel": 15, "glass": 10},
            "walls": [], "stacks": [], "buildings": [], "fences": []}
    north = 287_000
    for row in range(3):
        east = 451_000
        for column in range(4):
            add_warehouse(site, rng, 4 * row + column, east, north)
            east += LENGTH + rng.uniform(50, 70)
        north += WIDTH + rng.uniform(50, 70)
    return site


def add_warehouse(site, rng, number, east, north):
    name = f"Unit {number + 1}"
    turn = math.radians(rng.uniform(-5, 5))

    def place(x, y):
        return [round(east + x * math.cos(turn) - y * math.sin(turn), 3),
                round(north + x * math.sin(turn) + y * math.cos(turn), 3)]

    glowing = []
    for i, facing in enumerate(["south", "east", "north", "west"]):
        start, end = FOOTPRINT[i], FOOTPRINT[(i + 1) % 4]
        length = math.dist(start, end)

        def on_wall(along):
            return place(*(a + (b - a) * along / length for a, b in zip(start, end)))

        starts = [round(2 + 4.83 * k, 2) for k in range(8 if i % 2 else 20)]
        windows = [{"name": f"Window {k + 1}", "along": along, "sill": 1.05, "width": 2,
                    "height": 1.5, "material": "glass"} for k, along in enumerate(starts)]
        site["walls"].append({"name": f"{name} {facing}", "left": place(*start),
                              "right": place(*end), "facing": facing, "height": HEIGHT,
                              "material": "panel", "parts": windows})
        glowing += [{"left": on_wall(along), "right": on_wall(along + 2), "facing": facing,
                     "base": 1.05, "height": 1.5, "power": 168} for along in starts]
    site["buildings"].append({"name": name, "rectangles": glowing})

    depth = 13 if number % 2 else 25
    posts = [(0, 0), (0, -depth), (LENGTH, -depth), (LENGTH, 0)]
    site["fences"].append({"name": f"{name} yard", "posts": [place(*post) for post in posts]})
    for k in range(8):
        x, y = 4 + 12 * k + rng.uniform(0, 2), -rng.uniform(0.5, 8)
        corners = [(x, y), (x + 5, y), (x + 5, y - 4), (x, y - 4)]
        site["stacks"].append({"name": f"Stack {number + 1}.{k + 1}",
                               "corners": [place(*corner) for corner in corners],
                               "flame_height": round(rng.uniform(4, 9), 1), "power": 100})


if __name__ == "__main__":
    json.dump(estate(*map(int, sys.argv[1:])), sys.stdout)
