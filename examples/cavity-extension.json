{
  "masonry": {
    "brick": { "length": 215, "width": 102.5, "height": 65 },
    "joints": { "bed": 10, "perpend": 10 },
    "bond": "stretcher"
  },
  "materials": {
    "bricks": { "waste_percent": 7.5, "pack_size": 500, "pack_price": 425 },
    "mortar": {
      "waste_percent": 20,
      "ingredients": {
        "Ready mix": { "kg_per_m3": 1800, "pack_kg": 20, "pack_price": 5.25 }
      }
    }
  },
  "rates": {
    "per_thousand_bricks": 650,
    "at_height": [
      { "above": 1500, "extra_per_thousand": 90 },
      { "above": 2400, "extra_per_thousand": 120 }
    ],
    "per_opening": 40,
    "per_corner": 45,
    "opening_threshold_m2": 0.5,
    "minimum_day_charge": 220
  },
  "walls": {
    "left": {
      "length": 3140,
      "height": 2700,
      "openings": [{ "from_start": 1340, "sill": 1500, "width": 460, "height": 600 }]
    },
    "back": {
      "length": 4940,
      "height": 2700,
      "openings": [
        { "from_start": 665, "width": 1810, "height": 2100 },
        { "from_start": 3140, "sill": 1050, "width": 1135, "height": 1050 }
      ]
    },
    "right": { "length": 3140, "height": 2700 }
  },
  "corners": [
    { "end_of": "left", "start_of": "back" },
    { "end_of": "back", "start_of": "right" }
  ],
  "cavity": {
    "width": 100,
    "block": { "length": 440, "width": 100, "height": 215 },
    "blocks": { "waste_percent": 5, "pack_size": 72, "pack_price": 130 },
    "ties": { "waste_percent": 10, "pack_size": 50, "pack_price": 14.50 },
    "ties_per_m2": 2.5,
    "ties_per_jamb_m": 3.4,
    "per_thousand_blocks": 1900,
    "at_height": [{ "above": 1500, "extra_per_thousand": 300 }]
  }
}
