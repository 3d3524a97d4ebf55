{
  "closed_months": 3,
  "deals": [
    {
      "name": "Aurora Group",
      "price": 2.40,
      "steps": [{"above": 100000, "price": 2.10}],
      "promised_gb": 150000,
      "minimum": 345000
    },
    {"name": "Brio", "price": 1.60, "steps": [{"above": 60000, "price": 1.45}], "promised_gb": 40000},
    {"name": "Costa", "price": 1.90, "steps": [{"above": 30000, "price": 1.50}], "stepping": "retroactive"},
    {"name": "Standard rate", "price": 4.50}
  ],
  "countries": [
    {
      "name": "France",
      "networks": [
        {"name": "Brio Mobile", "deal": "Brio"},
        {"name": "Aurora FR", "deal": "Aurora Group"},
        {"name": "Cimes", "deal": "Standard rate"}
      ],
      "lists": [{"from_month": 1, "networks": ["Brio Mobile", "Aurora FR", "Cimes"]}],
      "regions": [
        {
          "name": "Paris",
          "demand_gb": [5200, 5000, 5800, 6900, 7400, 8100, 9600, 9200, 7300, 6600, 5400, 6500],
          "coverage": [{"from_month": 1, "networks": ["Brio Mobile", "Aurora FR"]}]
        },
        {
          "name": "Riviera",
          "demand_gb": [900, 1000, 1400, 2300, 3900, 5600, 8800, 9400, 4700, 2100, 900, 1100],
          "coverage": [
            {"from_month": 1, "networks": ["Aurora FR"]},
            {"from_month": 6, "networks": ["Brio Mobile", "Aurora FR"]}
          ]
        },
        {
          "name": "Alps",
          "demand_gb": [2800, 3300, 2400, 900, 200, 400, 900, 1000, 300, 100, 400, 2300],
          "coverage": [{"from_month": 1, "networks": ["Cimes"]}]
        }
      ]
    },
    {
      "name": "Spain",
      "networks": [{"name": "Aurora ES", "deal": "Aurora Group"}, {"name": "Costa Móvil", "deal": "Costa"}],
      "lists": [{"from_month": 1, "networks": ["Aurora ES", "Costa Móvil"]}],
      "regions": [
        {
          "name": "Mainland",
          "demand_gb": [4100, 4200, 5000, 6800, 7600, 9300, 12400, 13100, 8700, 6500, 4300, 4600],
          "coverage": [{"from_month": 1, "networks": ["Aurora ES", "Costa Móvil"]}]
        },
        {
          "name": "Islands",
          "demand_gb": [1500, 1500, 1800, 2400, 3100, 4500, 6200, 6600, 3900, 2600, 1600, 1800],
          "coverage": [{"from_month": 1, "networks": ["Costa Móvil"]}]
        },
        {
          "name": "Pyrenees",
          "demand_gb": [120, 140, 90, 40, 30, 60, 110, 130, 50, 20, 20, 100],
          "coverage": []
        }
      ]
    },
    {
      "name": "Portugal",
      "networks": [{"name": "Aurora PT", "deal": "Aurora Group"}, {"name": "Tejo", "deal": "Standard rate"}],
      "lists": [{"from_month": 1, "networks": ["Aurora PT", "Tejo"]}],
      "regions": [
        {
          "name": "Whole country",
          "demand_gb": [1100, 1200, 1500, 2100, 2600, 3200, 4300, 4600, 3100, 2200, 1200, 1300],
          "coverage": [{"from_month": 1, "networks": ["Aurora PT", "Tejo"]}]
        }
      ]
    }
  ]
}
