# Notes

## Open questions
- **Who says that bids are alternatives?** The spec doesn't say. Here the caller does, by announcing cargoes with the same group name. The agent never makes two bids alternatives by itself. It declines the second.
- **May a bid be negative?** A cargo can save the ship money, as when it spares a long cleaning. The bid is the true added cost even then, since the auction is within one fleet. If bids are ever shown to outsiders, they need a floor.
- **Where is the ship really?** Nothing reports its position, so the agent takes it to follow the plan as the clock runs. There's no margin for weather, other than what the operator puts in the speeds.

## Rules that must always hold
1. Whichever open bids I award, in any order and at any time before they expire, the ship can carry them all, unless they're alternatives.
2. A cargo that was promised stays promised, and starts loading within its dates.
3. An award for a bid that has expired is refused.
4. Repeating an award adds nothing, and no cargo is promised twice.
5. Of a group of alternatives, at most one is ever promised.
6. A bid is what the cargo adds to the ship's costs, at the cheapest place that keeps these rules.
7. A bid or an award that I was told of survives a crash.
