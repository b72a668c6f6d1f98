{
  "name": "Parlor line",
  "milking": {
    "seconds": 300,
    "temperature": { "min": 10, "max": 40 },
    "flow": { "min": 8, "max": 50 },
    "conductivity": { "min": 1.5, "max": 7 }
  },
  "stages": [
    {
      "name": "Pre-rinse", "kind": "rinse", "seconds": 60,
      "temperature": { "min": 35, "max": 45 },
      "flow": { "min": 80 },
      "conductivity": { "min": 0, "max": 1.5 }
    },
    {
      "name": "Hot wash", "kind": "detergent", "seconds": 240,
      "temperature": { "min": 60, "max": 85 },
      "flow": { "min": 80 },
      "conductivity": { "min": 9, "max": 16 }
    },
    {
      "name": "Middle rinse", "kind": "rinse", "seconds": 45,
      "temperature": { "min": 5, "max": 30 },
      "flow": { "min": 80 },
      "conductivity": { "min": 0, "max": 1.5 }
    },
    {
      "name": "Acid wash", "kind": "acid", "seconds": 120,
      "temperature": { "min": 35, "max": 50 },
      "flow": { "min": 80 },
      "conductivity": { "min": 3, "max": 6 }
    },
    {
      "name": "Final rinse", "kind": "rinse", "seconds": 45,
      "temperature": { "min": 5, "max": 30 },
      "flow": { "min": 80 },
      "conductivity": { "min": 0, "max": 1.5 }
    }
  ]
}
