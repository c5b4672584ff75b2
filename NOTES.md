# Notes

## Open questions about the spec
- **Does "nobody trades for something they like less" bind the traders too?** Taken as yes. A trader likes an object by its worth, so may swap up or sideways, and never down. A trader can therefore reach a dead end.
- **How long is "tomorrow"?** With one turn a day, reserving would always be worse than trading at once. So a day has two turns, and a reservation lasts until the end of the next day.
- **What is "seen"?** Every visit, offer and reservation is public, and so is the one taste that a resident blurts out at a swap. The answer to a question is private.
- **How many people play?** One, against computer traders, since a shared screen would give away private answers.

## Rules that must always hold
1. Every object has exactly one owner. None is ever copied or lost.
2. A resident's tastes never change.
3. Nobody trades for something they like less, and a resident swaps only for something they like more.
4. What I have reserved stays mine to collect until the reservation expires.
5. My rivals know only the tastes that they have asked about or seen.
6. The game never misleads me: what my notes call certain is true, and the ending lists the swaps that really happened.
7. Every town can be won from every trinket, and a line that the game can't understand or allow never costs me a turn.
