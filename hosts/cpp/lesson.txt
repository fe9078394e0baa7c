  0.0 s  The flask is colorless.
  0.7 s  Flashes pink.
  1.3 s  Flashes pink.
  2.4 s  Patch lingering, pink.
 42.1 s  Patch gone, still colorless.
 45.0 s  [20.00 mL in 400 drops]
 45.0 s  Flashes pink.
 46.5 s  Patch lingering, pink.
 49.0 s  Patch gone, still colorless.
 54.0 s  Flashes pink.
 55.5 s  Patch lingering, pink.
 56.7 s  Patch gone, still colorless.
 58.0 s  [flask 472 Hz, patch 1047 Hz]
 58.0 s  Flashes pink.
 59.5 s  Patch lingering, pink.
 59.7 s  Now faint pink, and it stays. (interrupting)
 62.0 s  [20.90 mL in 418 drops]
