{
  "name": "Harbour Warehouse",
  "room": { "length": 20000, "width": 11000, "height": 5400 },
  "screen": { "width": 6400, "height": 3200, "bottom": 1700 },
  "projector": { "distance": 19200, "height": 3150 },
  "people": { "eye_height": 1150, "head_height": 1270, "headroom": 2100 },
  "pictures": [
    { "name": "Scope", "shape": "2.39:1" },
    { "name": "Flat", "shape": "1.85:1" },
    { "name": "Video", "shape": "16:9", "subtitle_percent": 8 },
    { "name": "Academy", "shape": "1.375:1" }
  ],
  "rows": { "first": 5000, "depth": 1000, "width": 8000, "count": 13 },
  "platforms": {
    "width": 2000,
    "depth": 1000,
    "stock": [
      { "height": 100, "count": 4 },
      { "height": 200, "count": 8 },
      { "height": 300, "count": 2 },
      { "height": 400, "count": 8 },
      { "height": 600, "count": 8 },
      { "height": 800, "count": 6 },
      { "height": 1000, "count": 4 },
      { "height": 1200, "count": 4 },
      { "height": 1400, "count": 4 },
      { "height": 1600, "count": 4 }
    ]
  }
}
