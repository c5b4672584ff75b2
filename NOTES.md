# Notes

## Open questions about the spec
- **Is a rival "in first place" if the week would end in a draw?** Taken as no. That happens only if nobody ever rose, and then the ending numbers everyone 1 but names no winner. So with the week's last move it takes a sure win.

## Rules that must always hold
1. Every object has exactly one owner. None is ever copied or lost.
2. A resident's tastes never change, and nor does Odile's.
3. Nobody trades for something they like less, and a resident or Odile swaps only for something they like more.
4. What I have reserved stays mine to collect until the reservation expires.
5. My rivals know only the tastes that they have asked about or seen, and Odile's, which is public. Until the ending, the same goes for me. Nothing that I'm told, and no rival's move, draws on any other.
6. The game never misleads me: what my notes call certain is true, and the ending lists the swaps that really happened.
7. Every trinket starts with a chain to the house, and a line that the game can't understand or allow never costs me a turn.
8. Nobody swaps with Odile before Thursday, or more than once.
9. Only a refusal that used a turn gives offense, and only between that resident and that trader.
10. Asking always ends an offense.
11. If the game turns my move back and my notes show that it would be refused anyway, it never tells me only to ask first.
12. No screen says that an object goes for what I hold without showing what stops me from making that swap now.

Each of these covers Odile and her objects too. She never takes offense.

## Other rules
- One person plays, against computer traders.
- A trader likes an object by its worth, so may swap up or sideways, and never down. A trader can therefore reach a dead end.
- A day has two turns. A reservation lasts until the end of the next day, and one made on Sunday runs through Sunday.
- Every visit, offer and reservation is public, and so is the one taste that a resident blurts out at a swap. The answer to a question is private.
- A refused reservation uses the turn, and is told as a refusal to hold the object.
- The rivals needn't be evenly matched.
- You move first in every round, and then Magpie, Fox and Tortoise. The race ends the moment that someone has the house.
- Of two last possessions of equal worth, the one whose owner reached that worth first ranks higher. Traders who never rose share a place.
- A trader holds one object at a time. Traders don't deal with each other.
- A trader may reserve each object only once, so that nobody can hold one all week.
- A promised payment must be in the trader's hand, or with another resident or Odile, worth no less than what they hold and not held for someone else. It isn't itself reserved, so a rival can snatch it.
- A reservation binds only the object's owner. Its holder may let it lapse, or, unless the owner is offended, pay with anything else that the owner prefers.
- Asking a resident twice, or making an offer that your notes show would fail, is turned back and costs no turn.
- `likely` is a chance of at least a half and `maybe` at least a fifth, counting alike all the tastes that fit the evidence. `dead end` and `no` speak of what's on the shelves now, so a rival's swap could reopen one.
- `goes for nothing that you can get` holds for as long as that resident owns the object. With `yet`, a rival's swap could still bring a payment within reach.
- `YES`, `buys` and `goes for` say that the owner would take that payment. If the object or the payment is held for a rival, the screen says so beside it.
- A rival is said to hurry ahead of you when it goes for an object that your visits point to, going by your own notes. What the rival itself guessed is never shown.
- A rival doesn't guess more swaps for a trader than they have turns left, so it never blocks one who has made their last move.
- A rival that's sure of the house takes it. Otherwise, one that has the week's very last move and isn't in first place makes a swap that puts it first, if it's sure of one, and picks the one of most worth. On any other move, or if no sure swap would win, it may gamble.
- No resident starts out owning something that they adore. Neither your notes nor your rivals count on that.
- Each trinket starts with at least three swaps that lead toward the house. Rivals can still cut every chain, and then all that's left is to wait or retire.
- A town's number gives the same town only with the same number of rivals. The same moves then give the same game.
- `look` tries the rivals' names last, so a name that fits any object, resident or Odile never means a rival, and `Which one` doesn't list them.
- The end of the input is the same as `quit`. Nothing is saved.

### Offense
- A resident who refuses a trader's offer or request for a reservation takes offense at that trader, unless that trader has asked them. It lasts until the trader spends a turn on asking them, however long that takes.
- Until then, that trader's new offers and requests to that resident are turned back for free, and they're told to ask first. If the move is forbidden for another reason too, or your notes show that it would be refused, those reasons are given as well.
- A reservation may still be collected from an offended resident, with the promised payment. That swap isn't marked `(ask first)`, and doesn't end the offense. Any other payment is a new offer.
- An offended resident deals with the other traders as before, and anyone may still promise their objects to someone else.
- One sentence after your refusal says that you'll have to ask, and `look NAME` says so while it lasts. What you could get from that resident keeps its verdict and, unless that's `no`, is marked `(ask first)`.
- Where a screen names an offended resident's object with no verdict beside it, as in `goes for` and `look`, it's marked `(ask first)`, unless it's held for you, or it's `no` for what you hold and has no sure price.
- If an offended resident is holding an object for you, its `goes for` marks every payment but the promised one `(ask first)`. The promised one is marked only if you have to ask its own resident to get it.
- In your turn's table, a row's own mark follows the owner's name. If marks take a row of a table past 80 columns, its last part goes on the next line.
- Rivals are bound too, and count the turn of asking in their own plans. Their guesses at another trader's chain don't count it.

### Odile
- Her stock is the ten objects worth 2 to 9 that no resident starts with. She owns them from Monday, and opens on Thursday morning. The five-swap chains and the ending's way to the top don't use her cart.
- She values her stock at its worth less 3, even if it's offered back to her, and anything else at its worth. So what she takes in stays with her.
- Nobody may reserve from her before Thursday, or after their swap. While a reservation with her is in force, its holder may not take or reserve another of her objects. If it lapses, they still have their swap.
- Only a trader who is free to deal with her now for an object on her cart may promise it to a resident. That means that she's open, that they have their swap, and that she isn't holding another object for them. They needn't be able to pay for it, and it may be something that she has taken in.
- A move that her rules forbid, or that she would refuse, is turned back with its reason and costs no turn. `ask Odile` is the same as `look Odile`, and no rival sees it.
- Before she opens, what would be `YES` reads `Thursday`, in `town` and in `look`. After your swap, her objects get no verdict.
- While she's holding one object for you, her others read the day after your reservation ends in place of `YES`. If it runs through Sunday, the screens treat them as they do after your swap.
- If she won't deal with you for an object until a later day, `look` lists its payments after `goes for (Thursday)`, or whichever day it is. It names no day for an object that has no payment to list.
- While you can deal with her, your turn's screen lists what she would give you, beneath a table that has only residents' objects. It doesn't suggest retiring if she will swap with you now or on a later day.
- While you have your swap, `only Odile` takes the place of `dead end` where a swap leads on only to her cart, and `goes for` and `look` count her stock, marked `(cart)`. No chain shown needs two swaps with her.
- `look` names her stock both as a payment for an object and as what it buys only if the object has some other sure payment, and then it warns that a chain can use her cart on one side alone. Otherwise it leaves her stock out of what the object buys. Stock that's promised in anyone's reservation of the object counts as a payment.
- After your swap, her stock can still earn a `yet`, for as long as a rival could bring it into town.
- Rivals plan with her cart, also before it opens. One with no other way up takes a better object from her rather than sit idle.
