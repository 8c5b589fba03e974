[
  {"name": "eaves", "widen": ["left eaves", "right eaves"], "up_to_mm": 300},
  {"name": "waist", "widen": ["left waist", "right waist"], "up_to_mm": 300}
]
