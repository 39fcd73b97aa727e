{
  "materials": {"brick": 50, "glass": 10},
  "walls": [
    {"name": "Front", "left": [0, 0], "right": [20, 0], "facing": "south", "height": 4,
     "material": "brick", "parts": [
      {"name": "Window", "along": 4, "sill": 1, "width": 2, "height": 1.5, "material": "glass"}
    ]}
  ],
  "stacks": [
    {"name": "Pallets", "corners": [[3, -7], [7, -7], [7, -3], [3, -3]],
     "flame_height": 5, "power": 100}
  ]
}
