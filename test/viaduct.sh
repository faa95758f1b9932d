# viaduct SPANS LIMIT MAX_PLATES prints a bridge of equal 25 m spans, with a mounting point in the
# middle of each.
viaduct() {
  supports='{"at_m": 0, "kind": "pinned"}'
  points=''
  for span in $(seq "$1"); do
    supports="$supports, {\"at_m\": $((25 * span)), \"kind\": \"pinned\"}"
    points="$points${points:+, }$((25 * span - 13)).5"
  done

  cat <<END
{
  "deck": {
    "length_m": $((25 * $1)), "stiffness_n_m2": 1.83e8, "mass_kg_per_m": 320, "snow_kg_per_m": 140,
    "damping_percent": 1, "supports": [$supports]
  },
  "walking": {"rates_hz": [1.6, 2.4]},
  "limit_m_per_s2": $2,
  "hardware": {"mounting_points_m": [$points], "plate_kg": 10, "max_plates": $3}
}
END
}
