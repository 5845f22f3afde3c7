# Notes

## Open questions about the spec
- What does opening a bag do? The spec only says that a vote opens one. Here everyone sees inside
  it, its owner's declaration is settled in coins, and it's cut down to its share of the limit.
- Does the donkey always balk when it's over the limit? The spec says "only when". Here it always
  does, and it balks again if one opened bag wasn't enough.
- Which load counts at a ford? Here it's the load on the near bank, before the water changes it.
- The spec gives no weights, prices, tolls, limits or length of road. Those here are our own.

## Rules that must always hold
1. The weight that I hear is exactly the cargo plus the water in it.
2. Salt that has dissolved never comes back, however dry my bag gets.
3. The donkey balks only when its load is over the limit for the road that we chose.
4. Nobody else is shown my bag until a vote opens it or we reach the market.
5. The market pays me for exactly what survived, and I pay only my own tolls and fines.
6. Nobody can hold up the game by staying silent, leaving or voting badly.
