# Notes

## Open questions about the spec
- **Does "nobody trades for something they like less" bind the traders too?** Taken as yes. A trader likes an object by its worth, so may swap up or sideways, and never down. A trader can therefore reach a dead end.
- **How long is "tomorrow"?** With one turn a day, reserving would always be worse than trading at once. So a day has two turns, and a reservation lasts until the end of the next day.
- **What is "seen"?** Every visit, offer and reservation is public, and so is the one taste that a resident blurts out at a swap. The answer to a question is private.
- **How many people play?** One, against computer traders, since a shared screen would give away private answers.
- **Should the notes count on what a rival may leave behind?** Taken as no. `dead end` speaks of today's shelves, so a rival's swap could reopen one. The alternative is to say it only when nothing in town could ever lead on, which would warn you less often.
- **How evenly matched should the rivals be?** The spec doesn't say. Magpie's hunches win far more races than Fox's spite or Tortoise's care. The alternative is to tune their temperaments until they're level.

## Rules that must always hold
1. Every object has exactly one owner. None is ever copied or lost.
2. A resident's tastes never change.
3. Nobody trades for something they like less, and a resident swaps only for something they like more.
4. What I have reserved stays mine to collect until the reservation expires.
5. My rivals know only the tastes that they have asked about or seen. Until the ending, the same goes for me.
6. The game never misleads me: what my notes call certain is true, and the ending lists the swaps that really happened.
7. Every trinket starts with a chain to the house, and a line that the game can't understand or allow never costs me a turn.

## Other rules
- You move first in every round, and then Magpie, Fox and Tortoise. The race ends the moment that someone has the house.
- Of two last possessions of equal worth, the one whose owner reached that worth first ranks higher. Traders who never rose share a place.
- A trader holds one object at a time. Traders don't deal with each other.
- A trader may reserve each object only once, so that nobody can hold one all week.
- A promised payment must be in the trader's hand, or on another resident's shelf, worth no less than what they hold and not held for someone else. It isn't itself reserved, so a rival can snatch it.
- A reservation binds only the resident. Its holder may let it lapse, or pay with anything else that the resident prefers.
- Asking a resident twice, or making an offer that your notes show would fail, is turned back and costs no turn.
- `likely` is a chance of at least a half and `maybe` at least a fifth, counting alike all the tastes that fit the evidence. `dead end` and `no` speak of what's on the shelves now.
- `goes for nothing that you can get` holds for as long as that resident owns the object. With `yet`, a rival's swap could still bring a payment within reach.
- `YES`, `buys` and `goes for` say that the owner would take that payment. If the object or the payment is held for a rival, the screen says so beside it.
- A rival is said to hurry ahead of you when it goes for an object that your visits point to, going by your own notes. What the rival itself guessed is never shown.
- A rival doesn't guess more swaps for a trader than they have turns left, so it never blocks one who has made their last move.
- No resident starts out owning something that they adore. Neither your notes nor your rivals count on that.
- Each trinket starts with at least three swaps that lead toward the house. Rivals can still cut every chain, and then all that's left is to wait or retire.
- A town's number gives the same town only with the same number of rivals. The same moves then give the same game.
- The end of the input is the same as `quit`. Nothing is saved.
