{
  "name": "Wide 21 m car",
  "length_mm": 21000,
  "top_speed_kmh": 120,
  "bogies": {"front_mm": 3250, "rear_mm": 17750, "wheelbase_mm": 2100},
  "sections": [
    {
      "name": "body", "from_mm": 0, "to_mm": 21000,
      "outline": [
        {"name": "left skirt", "at": [-1250, 250]},
        {"name": "right skirt", "at": [1250, 250]},
        {"name": "right sill", "at": [1400, 1130]},
        {"name": "right waist", "at": [1500, 1750]},
        {"name": "right eaves", "at": [1470, 3300]},
        {"name": "right roof", "at": [800, 3650]},
        {"name": "left roof", "at": [-800, 3650]},
        {"name": "left eaves", "at": [-1470, 3300]},
        {"name": "left waist", "at": [-1500, 1750]},
        {"name": "left sill", "at": [-1400, 1130]}
      ]
    },
    {
      "name": "air conditioner", "from_mm": 8500, "to_mm": 12500,
      "outline": [
        {"name": "left base", "at": [-950, 3550]},
        {"name": "right base", "at": [950, 3550]},
        {"name": "right top", "at": [850, 4000]},
        {"name": "left top", "at": [-850, 4000]}
      ]
    }
  ],
  "doors": [
    {"name": "door 1", "from_mm": 2000, "to_mm": 3300, "half_width_mm": 1400, "height_mm": 1130},
    {"name": "door 2", "from_mm": 9850, "to_mm": 11150, "half_width_mm": 1400, "height_mm": 1130},
    {"name": "door 3", "from_mm": 17700, "to_mm": 19000, "half_width_mm": 1400, "height_mm": 1130}
  ],
  "suspension": {"roll_center_mm": 700, "flexibility": 0.25, "max_lean_deg": 2},
  "sway": [
    {"speed_kmh": 0, "lateral_mm": 15, "vertical_mm": 10, "roll_deg": 0},
    {"speed_kmh": 45, "lateral_mm": 25, "vertical_mm": 15, "roll_deg": 0.3},
    {"speed_kmh": 85, "lateral_mm": 35, "vertical_mm": 20, "roll_deg": 0.6},
    {"speed_kmh": 120, "lateral_mm": 45, "vertical_mm": 30, "roll_deg": 0.9}
  ]
}
