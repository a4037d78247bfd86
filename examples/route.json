{
  "name": "Mitchelstown 4",
  "compartments": [8000, 6000, 4000],
  "max_celsius": 6.0,
  "stops": [
    {
      "farm": { "supplier": "1041", "name": "Murphy, Ballygiblin", "milk": "conventional" },
      "expected_liters": 3200
    },
    {
      "farm": { "supplier": "2207", "name": "Ó Súilleabháin, Kilbehenny", "milk": "organic" },
      "expected_liters": 1800
    },
    {
      "farm": { "supplier": "1188", "name": "Walsh, Anglesboro", "milk": "conventional" },
      "expected_liters": 5200
    },
    {
      "farm": { "supplier": "1310", "name": "Fitzgerald, Kildorrery", "milk": "conventional" },
      "expected_liters": 2600
    },
    {
      "farm": { "supplier": "2215", "name": "Brennan, Glanworth", "milk": "organic" },
      "expected_liters": 2900
    }
  ]
}
