{
  "deck": {
    "length_m": 28,
    "stiffness_n_m2": 4.2e8,
    "mass_kg_per_m": 320,
    "snow_kg_per_m": 140,
    "damping_percent": 1.0,
    "supports": [
      { "at_m": 0, "kind": "pinned" },
      { "at_m": 28, "kind": "pinned" }
    ]
  },
  "walking": { "rates_hz": [1.6, 1.7, 1.8, 1.9, 2.0, 2.1, 2.2, 2.3, 2.4] },
  "limit_m_per_s2": 0.7,
  "hardware": {
    "mounting_points_m": [7, 10.5, 14, 17.5, 21],
    "plate_kg": 20,
    "max_plates": 24
  }
}
