  0.0 s  The flask is colorless.
  0.0 s  [guidance on]
  0.7 s  Flashes pink.
  2.4 s  Patch lingering, pink.
 36.0 s  Wide cloud, faint pink.
 38.9 s  Patch gone, still colorless.
 41.0 s  Flashes pink.
 46.0 s  Flashes pink.
 51.0 s  Flashes pink.
 56.0 s  Flashes pink.
 61.0 s  Flashes pink.
 63.5 s  Patch lingering, pink.
 74.0 s  Wide cloud, faint pink.
 79.0 s  Wide cloud, pink.
 83.0 s  Huge cloud, pink.
 84.0 s  [size: huge]
 86.9 s  Patch gone, still colorless.
 88.0 s  [20.85 mL in 417 drops]
 88.0 s  Huge cloud, pink. (interrupting)
 89.5 s  Patch lingering, pink.
 89.7 s  Now faint pink, and it stays. (interrupting)
 92.0 s  [20.90 mL in 418 drops]
