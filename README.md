# windup

A Stet package that simulates a six-legged toy as it walks across a floor of blocks.
