{
  "materials": {"brick": 50, "glass": 10, "timber": 12.6, "foam-cored panel": 15},
  "walls": [
    {"name": "Warehouse south", "left": [0, 0], "right": [40, 0], "facing": "south",
     "height": 8, "material": "brick", "parts": [
      {"name": "Office window", "along": 3, "sill": 1.2, "width": 3, "height": 1.6, "material": "glass"},
      {"name": "Loading door", "along": 13, "sill": 0, "width": 4, "height": 4, "material": "timber"},
      {"name": "Stores window", "along": 27, "sill": 1.2, "width": 3, "height": 1.6, "material": "glass"},
      {"name": "Upper panels", "along": 0, "sill": 6, "width": 40, "height": 2, "material": "foam-cored panel"}
    ]},
    {"name": "Warehouse east", "left": [40, 0], "right": [40, 18], "facing": "east",
     "height": 8, "material": "foam-cored panel"}
  ],
  "stacks": [
    {"name": "Pallets", "corners": [[6, -2], [12, -2], [12, -6], [6, -6]],
     "flame_height": 6, "power": 100},
    {"name": "Crates", "corners": [[28, -12], [32, -13], [31, -17], [27, -16]],
     "flame_height": 4, "power": 80}
  ],
  "buildings": [
    {"name": "Joinery", "rectangles": [
      {"left": [46, 13], "right": [46, 7], "facing": "west", "height": 3.5, "power": 168},
      {"left": [46, 5], "right": [46, 3], "facing": "west", "base": 1, "height": 1.5, "power": 168}
    ]}
  ],
  "fences": [
    {"name": "Yard fence", "posts": [[0, 0], [-4, 0], [-4, -22], [44, -22], [44, 0]]}
  ]
}
