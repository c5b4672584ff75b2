# Notes

## Rules that must always hold
1. Every object has exactly one owner. None is ever copied or lost.
2. A resident's tastes never change, and nor does Odile's.
3. Nobody trades for something they like less, and a resident or Odile swaps only for something they like more.
4. What I have reserved stays mine to collect until the reservation expires.
5. My rivals know only the tastes that they have asked about or seen, and Odile's, which is public. Until the ending, the same goes for me. Nothing that I'm told, and no rival's move, draws on any other.
6. The game never misleads me: what my notes call certain is true, and the ending lists the swaps that really happened.
7. Every trinket starts with a chain to the house, and a line that the game can't understand or allow never costs me a turn.
8. Nobody swaps with Odile before Thursday, or more than once.
9. Only a refusal that used a turn gives offense, and only between that resident and that trader.
10. Asking always ends an offense.
11. If the game turns my move back and my notes show that it would be refused anyway, it never tells me only to ask first.
12. No screen says that an object goes for what I hold without showing what stops me from making that swap now.

Each of these covers Odile and her objects too. She never takes offense.

## Other rules
SPEC.md and README.md give the main rules. These are the rest.

### The race
- A trader holds one object at a time, and likes it by its worth, so may swap up or sideways. Traders don't deal with each other.
- You move first in every round, and then Magpie, Fox and Tortoise.
- Every visit, offer and reservation is public, and so is the one taste that a resident blurts out at a swap.
- Asking a resident twice is turned back, and costs no turn.
- Of two last possessions of equal worth, the one whose owner reached that worth first ranks higher. Traders who never rose share a place. If nobody rose, the week is a draw, and nobody counts as being in first place.
- Each trinket starts with at least three swaps that lead toward the house. Rivals can still cut every chain, and then all that's left is to wait or retire.
- No resident starts out owning something that they adore. Neither your notes nor your rivals count on that.
- A town's number gives the same town only with the same number of rivals. The same moves then give the same game.
- The end of the input is the same as `quit`. Nothing is saved.

### Reservations
- A trader may reserve each object only once, so that nobody can hold one all week.
- A promised payment must be in the trader's hand, or with another resident or Odile, worth no less than what they hold and not held for someone else.
- A reservation binds only the object's owner. Its holder may let it lapse, or, unless the owner is offended, pay with anything else that the owner prefers.
- A refused request uses the turn, and is told as a refusal to hold the object.

### Offense
- One sentence after your refusal says that you'll have to ask, and `look NAME` says so while the offense lasts.
- A move that's turned back for an offense is given each of these reasons that applies, in this order: another rule that forbids it, the offense, and that your notes show it would be refused.
- Collecting a reservation doesn't end an offense.

### Odile
- She owns her stock from Monday, and marks it down even if it's offered back to her.
- Nobody may reserve from her before Thursday, or after their swap. A trader whose reservation with her lapses still has their swap.
- Only a trader who is free to deal with her now for an object on her cart may promise it to a resident. They needn't be able to pay for it, and it may be something that she has taken in.
- A move that her rules forbid, or that she would refuse, is turned back with its reason. `ask Odile` is the same as `look Odile`, and no rival sees it.

### The screens
- `likely` is a chance of at least a half and `maybe` at least a fifth, counting alike all the tastes that fit the evidence. `dead end` and `no` speak of what's on the shelves now, so a rival's swap could reopen one.
- `YES`, `buys` and `goes for` say that the owner would take that payment. If the object or the payment is held for a rival, the screen says so beside it.
- `goes for nothing that you can get` holds for as long as that resident owns the object. With `yet`, a rival's swap could still bring a payment within reach, even from Odile's stock after your own swap.
- `(ask first)` is added, once and without changing a verdict, to what you might get from an offended resident only after asking them. That's a swap, unless it's `no` or collects a reservation as you promised. It's an object that's named with no verdict beside it, unless it's held for you, or it's `no` for what you hold and has no sure price. And for an object that's held for you, it's each payment after `goes for` but the promised one.
- If Odile won't deal with you for an object until a later day, the screens name that day: Thursday before she opens, or the day after your reservation of another of her objects ends. It takes the place of `YES`, and any payments are listed after `goes for (Thursday)`, or whichever day it is. If no such day is left, after your swap or with a reservation through Sunday, the object gets no verdict and isn't counted in your chains.
- The screens count Odile's stock in your chains while you have your swap, but no chain shown needs two swaps with her. `only Odile` takes the place of `dead end` where a swap leads on only to her cart. If her stock is a payment for an object, or is promised in anyone's reservation of it, `look` leaves her stock out of what the object buys, unless the object has some other sure payment. Then it shows both sides, and warns that a chain can use her cart on one side alone.
- Your turn's table has only residents' objects, and beneath it is what Odile would give you today. The screen doesn't suggest retiring if she will swap with you now or on a later day.
- In your turn's table, a row's own mark follows the owner's name. If marks take a row of a table past 80 columns, its last part goes on the next line.
- `look` tries the rivals' names last, so a name that fits any object, resident or Odile never means a rival, and `Which one` doesn't list them.

### The rivals
- They needn't be evenly matched.
- A rival that takes a sure win with the week's very last move picks the one of most worth. On any other move, or if no sure swap would win, it may gamble, unless it's sure of the house.
- Rivals plan with Odile's cart before it opens too. One with no other way up takes a better object from her rather than sit idle.
- Rivals count the turn of asking an offended resident in their own plans, but not in their guesses at another trader's chain.
- A rival doesn't guess more swaps for a trader than they have turns left, so it never blocks one who has made their last move.
- A rival is said to hurry ahead of you when it goes for an object that your visits point to, going by your own notes. What the rival itself guessed is never shown.
