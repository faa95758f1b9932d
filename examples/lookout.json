{
  "deck": {
    "length_m": 17,
    "stiffness_n_m2": 4.2e8,
    "mass_kg_per_m": 320,
    "snow_kg_per_m": 0,
    "damping_percent": 1,
    "supports": [{ "at_m": 0, "kind": "clamped" }]
  },
  "walking": { "rates_hz": [2.2] },
  "limit_m_per_s2": 0.7,
  "hardware": {
    "mounting_points_m": [4, 17],
    "plate_kg": 20,
    "max_plates": 10,
    "dampers": [{ "at_m": 17, "plates": 3, "spring_n_per_m": 11000, "dashpot_n_s_per_m": 130 }]
  }
}
