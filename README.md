# additive
A Stet package that fits an outcome as a sum of separate curves, one for each input.
