# rangemap
A map from half-open spans to values, which splits on overlap and joins equal neighbours. SPEC.md
says what it's to do.
