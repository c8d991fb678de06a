{
  "home": "town",
  "policy": {"poll_seconds": 0.5, "poor_polls": 3, "reversal_seconds": 10},
  "links": [
    {
      "name": "hill",
      "near": {"mast": "town", "url": "http://127.0.0.1:8470/hill/near"},
      "far": {"mast": "hill", "url": "http://127.0.0.1:8470/hill/far"},
      "width": 20,
      "frequencies": [5180, 5200]
    },
    {
      "name": "market",
      "near": {"mast": "hill", "url": "http://127.0.0.1:8470/market/near"},
      "far": {"mast": "market", "url": "http://127.0.0.1:8470/market/far"},
      "width": 20,
      "frequencies": [5180, 5200, 5220, 5240]
    },
    {
      "name": "clinic",
      "near": {"mast": "market", "url": "http://127.0.0.1:8470/clinic/near"},
      "far": {"mast": "clinic", "url": "http://127.0.0.1:8470/clinic/far"},
      "width": 20,
      "frequencies": [5180, 5200, 5220, 5240]
    }
  ]
}
