{
  "masonry": {
    "brick": { "length": 215, "width": 102.5, "height": 65 },
    "joints": { "bed": 10, "perpend": 10 },
    "bond": "flemish"
  },
  "materials": {
    "bricks": { "waste_percent": 5, "pack_size": 400, "pack_price": 310 },
    "mortar": {
      "waste_percent": 10,
      "ingredients": {
        "Cement": { "kg_per_m3": 300, "pack_kg": 25, "pack_price": 6.50 },
        "Sand": { "kg_per_m3": 1500, "pack_kg": 850, "pack_price": 55 }
      }
    }
  },
  "rates": {
    "per_thousand_bricks": 600,
    "at_height": [{ "above": 1500, "extra_per_thousand": 100 }],
    "per_opening": 25,
    "per_corner": 30,
    "opening_threshold_m2": 0.5,
    "minimum_day_charge": 220
  },
  "walls": {
    "street": {
      "length": 6740,
      "height": 1800,
      "openings": [
        { "from_start": 1790, "width": 910, "height": 1800 },
        { "from_start": 4490, "sill": 75, "width": 235, "height": 150 }
      ]
    },
    "side": { "length": 3590, "height": 1000 }
  },
  "corners": [{ "end_of": "street", "start_of": "side" }]
}
