{
  "name": "Film Club",
  "room": { "length": 9000, "width": 6000, "height": 2800 },
  "screen": { "width": 3000, "height": 1700, "bottom": 1050 },
  "projector": { "distance": 8500, "height": 2700 },
  "people": { "eye_height": 1150, "head_height": 1270 },
  "pictures": [{ "name": "HD", "shape": "16:9" }],
  "rows": { "first": 3500, "width": 4000, "count": 4 },
  "seats": { "width": 500 },
  "platforms": {
    "stock": [
      { "height": 200, "count": 4 },
      { "height": 450, "count": 4 },
      { "height": 800, "count": 4 }
    ]
  }
}
