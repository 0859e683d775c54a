{
  "vehicles": [
    {"name": "north", "min_green": 50, "extension": 20, "max_green": 200, "yellow": 35, "clearance": 15},
    {"name": "south", "min_green": 50, "extension": 20, "max_green": 200, "yellow": 35, "clearance": 15},
    {"name": "north_left", "min_green": 40, "extension": 15, "max_green": 100, "yellow": 30, "clearance": 20},
    {"name": "east", "min_green": 40, "extension": 20, "max_green": 150, "yellow": 30, "clearance": 20},
    {"name": "west", "min_green": 40, "extension": 20, "max_green": 150, "yellow": 30, "clearance": 20}
  ],
  "together": [
    ["north", "south"],
    ["north", "north_left"],
    ["east", "west"]
  ]
}
