# flash
A driver for serial flash chips that describe themselves. SPEC.md says what it's for.
