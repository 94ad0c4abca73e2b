{
  "name": "ref-cement",
  "components": [
    {"name": "CaO", "certified": 64.2, "sd": 0.1},
    {"name": "SiO2", "certified": 20.6, "sd": 0.06},
    {"name": "Al2O3", "certified": 5.1, "sd": 0.03},
    {"name": "Fe2O3", "certified": 3.05, "sd": 0.02}
  ]
}
