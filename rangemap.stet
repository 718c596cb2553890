// A map from half-open spans to values, which splits on overlap and joins equal neighbours.

pub module
