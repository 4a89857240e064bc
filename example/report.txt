Growing season: 05-01 to 05-14
Saturated: depth to water of 30 or less, in every reading of the day
Required: 7 saturated days in a row

Cattail Flat, 2024: met
  Season                2024-05-01 to 2024-05-14 (14 days)
  Days                  11 saturated, 3 not saturated, 0 missing
  Longest recorded run  2024-05-01 to 2024-05-11 (11 days)

Oak Rise, 2024: failed
  Season                2024-05-01 to 2024-05-14 (14 days)
  Days                  3 saturated, 9 not saturated, 2 missing
  Longest recorded run  2024-05-01 to 2024-05-02 (2 days)
  Longest possible run  2024-05-01 to 2024-05-02 (2 days)

Sedge Meadow, 2024: undetermined
  Season                2024-05-01 to 2024-05-14 (14 days)
  Days                  6 saturated, 4 not saturated, 4 missing
  Longest recorded run  2024-05-04 to 2024-05-06 (3 days)
  Longest possible run  2024-05-04 to 2024-05-11 (8 days)
  Gap that matters      2024-05-07 to 2024-05-08 (2 days)
