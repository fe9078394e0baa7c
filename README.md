# A Titration You Can Hear
A library for C++ that lets a blind student perform a titration by ear. SPEC.md describes it.
