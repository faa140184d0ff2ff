{
  "name": "School Hall",
  "room": { "length": 13000, "width": 9000, "height": 3400 },
  "screen": { "width": 4000, "height": 2000, "bottom": 1350 },
  "projector": { "distance": 6000, "height": 3200 },
  "people": { "eye_height": 1150, "head_height": 1250 },
  "pictures": [
    { "name": "Flat", "shape": "1.85:1" },
    { "name": "Silent", "shape": "4:3" }
  ],
  "platforms": {
    "stock": [
      { "height": 200, "count": 4 },
      { "height": 400, "count": 4 },
      { "height": 600, "count": 4 },
      { "height": 800, "count": 2 },
      { "height": 1000, "count": 2 },
      { "height": 1200, "count": 2 },
      { "height": 1400, "count": 2 }
    ]
  }
}
