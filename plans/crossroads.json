{
  "vehicles": [
    {"name": "north", "min_green": 50, "extension": 20, "max_green": 200, "yellow": 35, "clearance": 15},
    {"name": "south", "min_green": 50, "extension": 20, "max_green": 200, "yellow": 35, "clearance": 15},
    {"name": "north_left", "min_green": 40, "extension": 15, "max_green": 100, "yellow": 30, "clearance": 20},
    {"name": "east", "min_green": 40, "extension": 20, "max_green": 150, "yellow": 30, "clearance": 20},
    {"name": "west", "min_green": 40, "extension": 20, "max_green": 150, "yellow": 30, "clearance": 20}
  ],
  "crossings": [
    {"name": "cross_main", "walk": 70, "dont_walk": 120, "clearance": 20},
    {"name": "cross_side", "walk": 70, "dont_walk": 80, "clearance": 20}
  ],
  "together": [
    ["north", "south", "cross_side"],
    ["north", "north_left"],
    ["east", "west", "cross_main"]
  ]
}
