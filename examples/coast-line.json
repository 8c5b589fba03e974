{
  "name": "Coast Line",
  "gauge_mm": 1067,
  "limits": {"structure_mm": 100, "platform_mm": 20, "passing_mm": 150, "max_platform_gap_mm": 200},
  "locations": [
    {
      "name": "km 2.4 Minato Station", "speed_kmh": 60,
      "curve": {"toward": "left", "radius_m": 300},
      "tilt": {"toward": "left", "cant_mm": 40},
      "platforms": [
        {
          "name": "No. 1", "edge": [1540, 1100],
          "outline": [[1540, 1100], [4500, 1100], [4500, 0], [1800, 0], [1800, 950], [1540, 950]]
        }
      ]
    },
    {
      "name": "km 5.1 Misaki Tunnel", "speed_kmh": 95,
      "curve": {"toward": "right", "radius_m": 400},
      "tilt": {"toward": "right", "cant_mm": 60},
      "tunnels": [
        {
          "name": "east portal",
          "outline": [
            [-1500, -300], [1900, -300], [2150, 1500], [2150, 3200], [1650, 4300],
            [250, 5000], [-1050, 4300], [-1600, 3350], [-1750, 1500]
          ]
        }
      ]
    },
    {
      "name": "km 8.0 Shiomi Bend", "speed_kmh": 100,
      "curve": {"toward": "left", "radius_m": 600},
      "tilt": {"toward": "left", "cant_mm": 90},
      "structures": [
        {"name": "signal 12", "outline": [[-2600, 0], [-2450, 0], [-2450, 3100], [-2250, 3100], [-2250, 4200], [-2600, 4200]]}
      ],
      "neighbors": [{"name": "the down line", "center": [3600, 0], "speed_kmh": 100}]
    }
  ],
  "traffic": [
    {
      "name": "Old 20 m car", "length_mm": 20000, "top_speed_kmh": 100,
      "bogies": {"front_mm": 3100, "rear_mm": 16900, "wheelbase_mm": 2100},
      "sections": [
        {
          "name": "body", "from_mm": 0, "to_mm": 20000,
          "outline": [
            {"name": "left skirt", "at": [-1400, 250]}, {"name": "right skirt", "at": [1400, 250]},
            {"name": "right eaves", "at": [1400, 3600]}, {"name": "left eaves", "at": [-1400, 3600]}
          ]
        }
      ],
      "doors": [],
      "suspension": {"roll_center_mm": 600, "flexibility": 0.3, "max_lean_deg": 2.5},
      "sway": [
        {"speed_kmh": 0, "lateral_mm": 20, "vertical_mm": 10, "roll_deg": 0},
        {"speed_kmh": 100, "lateral_mm": 55, "vertical_mm": 35, "roll_deg": 1.2}
      ]
    }
  ]
}
