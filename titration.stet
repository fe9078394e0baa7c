// A titration that a blind student can perform by ear.
