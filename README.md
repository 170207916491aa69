# Will It Make a Round

Tests a melody against delayed copies of itself. SPEC.md says what it will do.
