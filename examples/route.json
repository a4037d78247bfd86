{
  "name": "Mitchelstown 4",
  "compartments": [8000, 6000, 4000],
  "max_celsius": 6.0,
  "tolerance_percent": 0.5,
  "stops": [
    {
      "farm": { "supplier": "1041", "name": "Murphy, Ballygiblin", "milk": "conventional" },
      "expected_liters": 3200,
      "chart": [[100, 300], [400, 1500], [800, 3300], [1200, 5000]]
    },
    {
      "farm": { "supplier": "2207", "name": "Ó Súilleabháin, Kilbehenny", "milk": "organic" },
      "expected_liters": 1800,
      "chart": [[50, 100], [300, 800], [600, 1800], [900, 2700]]
    },
    {
      "farm": { "supplier": "1188", "name": "Walsh, Anglesboro", "milk": "conventional" },
      "expected_liters": 5200,
      "chart": [[100, 450], [500, 2900], [900, 5500], [1300, 8000]]
    },
    {
      "farm": { "supplier": "1310", "name": "Fitzgerald, Kildorrery", "milk": "conventional" },
      "expected_liters": 2600,
      "chart": [[100, 250], [400, 1300], [700, 2500], [1100, 4000]]
    },
    {
      "farm": { "supplier": "2215", "name": "Brennan, Glanworth", "milk": "organic" },
      "expected_liters": 2900,
      "chart": [[100, 350], [500, 2000], [1000, 4300]]
    }
  ]
}
