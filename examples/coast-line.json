{
  "name": "Coast Line",
  "gauge_mm": 1067,
  "limits": {"structure_mm": 100, "platform_mm": 20},
  "locations": [
    {
      "name": "km 2.4 Minato Station", "speed_kmh": 60,
      "curve": {"toward": "left", "radius_m": 300},
      "tilt": {"toward": "left", "cant_mm": 40},
      "platforms": [
        {"name": "No. 1", "outline": [[1540, 1100], [4500, 1100], [4500, 0], [1800, 0], [1800, 950], [1540, 950]]}
      ]
    },
    {
      "name": "km 5.1 Misaki Tunnel", "speed_kmh": 95,
      "curve": {"toward": "right", "radius_m": 400},
      "tilt": {"toward": "right", "cant_mm": 60},
      "tunnels": [
        {
          "name": "east portal",
          "outline": [
            [-1500, -300], [1900, -300], [2150, 1500], [2150, 3200], [1650, 4300],
            [250, 5000], [-1050, 4300], [-1600, 3350], [-1750, 1500]
          ]
        }
      ]
    }
  ]
}
