{
  "forward": [0, 0, -1],
  "parts": [
    {"name": "hull", "mesh": "ship.obj", "object": "Hull", "density": 150},
    {"name": "left wing", "mesh": "ship.obj", "object": "LeftWing", "density": 250},
    {"name": "right wing", "mesh": "ship.obj", "object": "RightWing", "density": 250},
    {"name": "cannon", "mesh": "ship.obj", "object": "Cannon", "density": 2700, "at": [3, 0, 1.2]},
    {"name": "tank", "mesh": "ship.obj", "object": "Tank", "density": 80, "fuel_density": 800,
     "at": [0, 1.5, 1.5]}
  ],
  "engines": [
    {"name": "left", "at": [-1.5, -0.3, 4], "thrust": 30000},
    {"name": "right", "at": [1.5, -0.3, 4], "thrust": 30000},
    {"name": "top", "at": [0, 1.2, 4], "thrust": 20000}
  ]
}
