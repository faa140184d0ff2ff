{
  "name": "Gym",
  "room": { "length": 22000, "width": 12000, "height": 5500 },
  "screen": { "width": 6000, "height": 3375, "bottom": 1400 },
  "projector": { "distance": 21000, "height": 4200 },
  "people": { "eye_height": 1150, "head_height": 1270, "shoulder_height": 1000 },
  "pictures": [
    { "name": "Scope", "shape": "2.39:1" },
    { "name": "HD", "shape": "16:9" }
  ],
  "rows": { "first": 5000, "width": 8000, "count": 14 },
  "seats": { "width": 500, "aisle": 900, "staggered": true },
  "platforms": {
    "stock": [
      { "height": 200, "count": 12 },
      { "height": 400, "count": 12 },
      { "height": 600, "count": 12 },
      { "height": 800, "count": 12 },
      { "height": 1000, "count": 12 }
    ]
  }
}
