{
  "image": {"width": 200, "height": 200, "slices": 4, "pixel_um": 0.5, "slice_um": 2},
  "outlines": [
    {"id": "round", "slice": 2, "points": [[30, 30], [45, 25], [55, 40], [45, 55], [30, 50]]},
    {"id": "round", "slice": 3, "points": [[33, 33], [46, 29], [52, 41], [44, 51], [33, 48]]},
    {"id": "wide", "slice": 2, "points": [[88, 15], [112, 12], [115, 30], [90, 32]]},
    {"id": "hook", "slice": 2, "points": [[120, 130], [120, 80], [80, 80], [80, 72], [128, 72], [128, 130]]},
    {"id": "fork", "slice": 1, "points": [[140, 150], [180, 150], [180, 170], [140, 170]]},
    {"id": "left", "slice": 2, "points": [[140, 150], [155, 150], [155, 170], [140, 170]]},
    {"id": "right", "slice": 2, "points": [[165, 150], [180, 150], [180, 170], [165, 170]]}
  ]
}
