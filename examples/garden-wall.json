{
  "masonry": {
    "brick": { "length": 215, "width": 102.5, "height": 65 },
    "joints": { "bed": 10, "perpend": 10 },
    "bond": "flemish"
  },
  "walls": {
    "street": { "length": 6740, "height": 1800 },
    "side": { "length": 3590, "height": 1000 }
  }
}
