  0.0 s  The flask is colorless.
  0.0 s  [nothing to repeat]
  0.0 s  Flashes pink.
  1.5 s  Patch lingering, pink.
  6.3 s  Patch gone, still colorless.
 10.0 s  Flashes pink.
 11.5 s  Patch lingering, pink.
 11.7 s  Now faint pink, and it stays. (interrupting)
 12.0 s  Now faint pink, and it stays. (interrupting)
 20.0 s  Now faint pink, and it stays.
 22.0 s  Earlier, it was all faint pink.
 23.8 s  Now pink, and it stays.
