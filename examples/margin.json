{
  "site": {
    "cell_size": 1,
    "trench_clearance": 2,
    "plan": [
      "##################################",
      "#######..........................#",
      "#####............................#",
      "###..............................#",
      "#................................#",
      "#..........############..........#",
      "#..........############..........#",
      "#..........############..........#",
      "#..........############..........#",
      "#..........############..........#",
      "#..........############..........#",
      "#..........############..........#",
      "#..........############..........#",
      "#................T...............#",
      "#................T...............#",
      "#................T...............#",
      "#................T...............#",
      "#................T...............#",
      "#................T...............#",
      "#................T...............#",
      "#................T...............#",
      "#................T...............#",
      "#................T...............#",
      "#................T...............#",
      "####....##################....####",
      "RRRRRRRRRRRRRRRRRRRRRRRRRRRRRRRRRR",
      "RRRRRRRRRRRRRRRRRRRRRRRRRRRRRRRRRR",
      "RRRRRRRRRRRRRRRRRRRRRRRRRRRRRRRRRR",
      "RRRRRRRRRRRRRRRRRRRRRRRRRRRRRRRRRR",
      "RRRRRRRRRRRRRRRRRRRRRRRRRRRRRRRRRR",
      "RRRRRRRRRRRRRRRRRRRRRRRRRRRRRRRRRR"
    ]
  },
  "crane": {
    "length": 6.8,
    "width": 4.8,
    "rigging": 150,
    "max_used": 85,
    "driving": {"length": 8, "width": 2.5, "turning_room": 9},
    "loads": [
      {"reach": 3, "capacity": 12000},
      {"reach": 5, "capacity": 8500},
      {"reach": 7, "capacity": 5600},
      {"reach": 9, "capacity": 3900},
      {"reach": 11, "capacity": 2900},
      {"reach": 13, "capacity": 2200},
      {"reach": 15, "capacity": 1700},
      {"reach": 17, "capacity": 1300},
      {"reach": 19, "capacity": 1000}
    ]
  },
  "panels": [
    {"name": "West gable", "weight": 2280, "delivery": [9, 22], "position": [11.15, 9], "size": [0.3, 8]},
    {"name": "North wall, west", "weight": 1640, "delivery": [9, 22], "position": [14.15, 5.15], "size": [5.7, 0.3]},
    {"name": "South wall, west", "weight": 1790, "delivery": [9, 22], "position": [14.15, 12.85], "size": [5.7, 0.3]},
    {"name": "Spine wall", "weight": 1350, "delivery": [9, 22], "position": [17, 9], "size": [0.2, 7.4]},
    {"name": "North wall, east", "weight": 1600, "delivery": [25, 22], "position": [19.85, 5.15], "size": [5.7, 0.3]},
    {"name": "South wall, east", "weight": 1850, "delivery": [25, 22], "position": [19.85, 12.85], "size": [5.7, 0.3]},
    {"name": "East gable", "weight": 3350, "delivery": [25, 22], "position": [22.85, 9], "size": [0.3, 8]},
    {"name": "Roof, west", "weight": 1450, "delivery": [25, 22], "position": [14, 9], "size": [6, 8]},
    {"name": "Roof, east", "weight": 1420, "delivery": [25, 22], "position": [20, 9], "size": [6, 8]},
    {"name": "Porch", "weight": 560, "delivery": [25, 22], "position": [21, 14], "size": [3, 2]}
  ]
}
