# Prints a wall in the deepest soil that's allowed, with as many listed cases as `cases` says.
BEGIN {
  printf "{\"excavation_depth\": 600, \"passive_factor\": 1.5, \"length_increment\": 0.001,"
  printf "\"water\": {\"behind\": 5, \"front\": 20}, \"layers\": ["
  for (i = 1; i <= 10000; i++)
    printf "%s{\"name\": \"L%d\", \"bottom\": %.1f, \"unit_weight\": 20, \"friction_angle\": %d}",
      (i > 1 ? "," : ""), i, i / 10, 28 + i % 9
  printf "], \"loads\": ["
  for (i = 1; i <= 20; i++)
    printf "%s{\"type\": \"strip\", \"pressure\": 30, \"distance\": %d, \"width\": 2}",
      (i > 1 ? "," : ""), 3 * i
  printf "], \"sections\": ["
  for (i = 1; i <= 1000; i++)
    printf "%s{\"name\": \"S%d\", \"mass\": %d, \"modulus\": %d000000, \"allowable_stress\": 200}",
      (i > 1 ? "," : ""), i, 2000 * i, i
  printf "], \"anchor_depths\": [0"
  for (i = 1; i < 100; i++) printf ",%d", 5 * i
  printf "], \"cases\": ["
  for (i = 1; i <= cases; i++)
    printf "%s{\"name\": \"C%d\", \"excavation_depth\": %d}", (i > 1 ? "," : ""), i, 600 - i
  print "]}"
}
