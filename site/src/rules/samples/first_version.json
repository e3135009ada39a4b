{
  "career": {"seed": 1, "cash": 20000, "owned": [], "books": []},
  "stack": {
    "tiers": [
      [],
      [],
      [],
      [],
      [],
      [],
      ["beef", "beef", "lamb", "lamb"],
      ["beef", "beef", "lamb", "lamb"],
      ["beef", "beef", "lamb", "lamb"]
    ]
  },
  "opening_price": 600,
  "night": {
    "street": {"seed": 1, "day": 1, "corner": "alley"},
    "knife": "old",
    "grill": {
      "tiers": [
        {"layers": [], "heat": 0},
        {"layers": [], "heat": 0},
        {"layers": [], "heat": 0},
        {"layers": [], "heat": 0},
        {"layers": [], "heat": 0},
        {"layers": [], "heat": 0},
        {
          "layers": [
            {"meat": "beef", "grams": 40},
            {"meat": "beef", "grams": 60},
            {"meat": "lamb", "grams": 80},
            {"meat": "lamb", "grams": 86}
          ],
          "heat": 9796
        },
        {
          "layers": [
            {"meat": "beef", "grams": 40},
            {"meat": "beef", "grams": 60},
            {"meat": "lamb", "grams": 80},
            {"meat": "lamb", "grams": 50}
          ],
          "heat": 10168
        },
        {
          "layers": [
            {"meat": "beef", "grams": 40},
            {"meat": "beef", "grams": 60},
            {"meat": "lamb", "grams": 80}
          ],
          "heat": 0
        }
      ],
      "flames": ["medium", "medium", "medium"],
      "stacked": 840,
      "tray": 0,
      "sold": 120,
      "dripped": 44,
      "burnt": 0,
      "left_over": 0
    },
    "meat_bill": 2022,
    "price": 600,
    "tick": 124,
    "line": [
      {
        "customer": {"arrival": 102, "crowd": "regulars", "budget": 689, "patience": 104},
        "price": 600,
        "top_price": 689,
        "quoted_wait": 31
      }
    ],
    "visits": [
      {
        "customer": {"arrival": 42, "crowd": "regulars", "budget": 498, "patience": 68},
        "tick": 42,
        "outcome": {"missed": "too_dear"}
      },
      {
        "customer": {"arrival": 74, "crowd": "office", "budget": 768, "patience": 48},
        "tick": 74,
        "outcome": {"missed": "too_slow"}
      },
      {
        "customer": {"arrival": 121, "crowd": "office", "budget": 980, "patience": 48},
        "tick": 121,
        "outcome": {"missed": "too_slow"}
      },
      {
        "customer": {"arrival": 77, "crowd": "regulars", "budget": 700, "patience": 76},
        "tick": 124,
        "outcome": {"paid": 600}
      }
    ],
    "arm": 54,
    "is_closed": false,
    "gas_meter": 37200
  }
}
