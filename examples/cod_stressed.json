{
  "years": 50,
  "trials": 1000,
  "seed": 1,
  "ages": [
    { "survival": 0.55, "weight_kg": 0.3, "maturity": 0, "catchability": 0.05 },
    { "survival": 0.7, "weight_kg": 0.9, "maturity": 0.1, "catchability": 0.3 },
    { "survival": 0.78, "weight_kg": 2, "maturity": 0.4, "catchability": 0.6 },
    { "survival": 0.8, "weight_kg": 3.6, "maturity": 0.8, "catchability": 0.7 },
    { "survival": 0.8, "weight_kg": 5.4, "maturity": 1, "catchability": 0.7 },
    { "survival": 0.8, "weight_kg": 7.1, "maturity": 1, "catchability": 0.7 },
    { "survival": 0.75, "weight_kg": 9.5, "maturity": 1, "catchability": 0.7 }
  ],
  "breeding": {
    "curve": { "shape": "beverton_holt", "max_recruits": 20000000, "bend_tonnes": 25000 },
    "noise": { "cv": 0.4, "persistence": 0.3 },
    "good_years": { "chance": 0.1, "boost": 3 }
  },
  "start": { "share_of_unfished": 0.5 },
  "survey": {
    "noise": { "cv": 0.25, "persistence": 0.4 },
    "bias": 1.1,
    "delay_years": 2
  },
  "opening_quota": 12000,
  "collapse": { "below": { "share_of_unfished": 0.15 }, "limit": 0.05 },
  "rules": [
    { "name": "Fixed 8,000 t", "method": { "type": "fixed", "tonnes": 8000 } },
    { "name": "Fixed 12,000 t", "method": { "type": "fixed", "tonnes": 12000 } },
    { "name": "Take 12%", "method": { "type": "proportional", "rate": 0.12 } },
    { "name": "Take 25%", "method": { "type": "proportional", "rate": 0.25 } },
    {
      "name": "Ramp to 15%",
      "method": { "type": "ramp", "rate": 0.15, "closed_below": 35000, "full_above": 90000 }
    },
    {
      "name": "Ramp to 15%, steadied",
      "method": { "type": "ramp", "rate": 0.15, "closed_below": 35000, "full_above": 90000 },
      "average_of": 2,
      "max_change": 0.15,
      "allow_rise_tonnes": 2000
    },
    { "name": "Keep 70,000 t", "method": { "type": "escapement", "rate": 0.2, "reserve": 70000 } }
  ],
  "stresses": [
    { "name": "Survey reads high", "survey_bias": 1.3, "limit": 0.1 },
    { "name": "Poorer breeding", "recruits_times": 0.85, "from_year": 10 }
  ]
}
