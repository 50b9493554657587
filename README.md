# price-waves

Releases each saved price list to a chain's branch folders, in widening waves.
