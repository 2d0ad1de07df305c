{
  "tables": {
    "operations": [
      { "id": "grille", "description": "Remove and refit grille", "hours": 0.3 },
      { "id": "bumper", "description": "Replace front bumper", "hours": 1.2,
        "includes": ["grille"] },
      { "id": "lamp", "description": "Remove and refit headlamp", "hours": 0.5 },
      { "id": "support", "description": "Replace radiator support", "hours": 6.0,
        "includes": ["bumper", "lamp"] },
      { "id": "fender", "description": "Repair fender", "hours": 2.0 },
      { "id": "apron", "description": "Replace apron", "trade": "frame", "hours": 4.0 },
      { "id": "paint-hood", "description": "Paint hood", "trade": "paint", "hours": 3.0 },
      { "id": "paint-fender", "description": "Paint fender", "trade": "paint", "hours": 2.0 }
    ],
    "overlaps": [{ "between": ["support", "apron"], "hours": 1.0 }],
    "neighbors": [["paint-hood", "paint-fender"]]
  },
  "rates": {
    "body": 60, "frame": 80, "mechanical": 110, "paint": 65,
    "materials": 40, "tax_percent": 8.25, "restocking_percent": 15
  },
  "policy": {
    "deductible": 500, "vehicle_value": 4000, "salvage_value": 600, "total_loss_percent": 75
  },
  "estimate": {
    "operations": [
      { "id": "bumper", "hours": 1.2, "amount": 72.00 },
      { "id": "lamp", "hours": 0.5, "amount": 30.00 },
      { "id": "paint-hood", "hours": 3.0, "amount": 195.00 }
    ],
    "parts": [
      { "id": "cover", "description": "Bumper cover", "price": 320.00, "operation": "bumper" },
      { "id": "bracket", "description": "Support bracket", "price": 80.00 }
    ],
    "materials": 120.00,
    "tax": 42.90,
    "total": 859.90
  },
  "changes": [
    {
      "description": "Radiator support is bent behind the bumper",
      "done": ["bumper"],
      "ordered": ["cover", "bracket"],
      "add_operations": ["support", "fender", "paint-fender"],
      "add_parts": [
        { "id": "support", "description": "Radiator support", "price": 540.00,
          "operation": "support" },
        { "id": "battery", "description": "Battery", "price": 150.00, "betterment_percent": 40 }
      ],
      "drop_parts": ["bracket"]
    },
    {
      "description": "Apron is buckled",
      "add_operations": ["apron"],
      "add_parts": [{ "id": "apron", "description": "Apron", "price": 610.00, "operation": "apron" }]
    }
  ]
}
