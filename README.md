# From Paper Clip to House

A barter race through a town of peculiar wants, played a line at a time in the terminal. You have a paper clip and a week of fourteen turns. Swap your way up to the house before the computer traders do. If nobody has it by Sunday night, the best possession wins.

    stet build
    tmp/main                        # a random town, and two rivals
    tmp/main --town 42 --rivals 1   # a town by its number, and 1 to 3 rivals

## Playing

| This takes a turn | and |
|-|-|
| `ask NAME` | tells you a resident's tastes, in private |
| `trade OBJECT` | offers what you hold for it. A refusal uses the turn too |
| `reserve OBJECT with PAYMENT` | has it held through tomorrow, if its owner would take that payment. You needn't have the payment yet |
| `wait` | lets the turn go |

`town`, `notes`, `look OBJECT`, `look NAME` and `help` are free, and `look` at a rival says what they hold. `retire` waits out the week and shows the ending, and `quit` just leaves. The start of a name is enough. In `tmp/main --town 42`, try `ask cordelia` and then `trade roller`:

    You swap the paper clip [1] for Cordelia's roller skate [3].
      Cordelia: "I adore shiny things. I can see my face in it!"

Each object has a [worth] and two qualities. A resident values it at its worth, +3 for the quality they adore, +2 for the one they like and -2 for the one they hate, and swaps only for a gain. You can never swap down in worth, so ask ahead to avoid a dead end. The game does the sums, and marks each swap from `YES` to `no` by what you've asked and seen. An object marked `(held)` is reserved for a rival.

**A wrong guess gives offense.** A resident who refuses your offer or your request for a reservation won't haggle with you again until you spend a turn on `ask` with them, and time doesn't mend it. Until then your offers and requests there are turned back for free, with a warning if your notes show that they'd fail anyway, and what you might get there is marked `(ask first)`. You can still collect a reservation with the payment that you promised, though any other is marked, and promise their objects to someone else. Nobody whom you've asked takes offense, and nor does Odile. Your rivals are bound by the same rule.

**Odile the peddler** is your second chance. Her cart has the ten objects worth 2 to 9 that no resident starts with, and opens on Thursday morning. She values that stock at its worth less 3 and anything else at its worth, so a town object buys stock of the same worth or up to 2 more. Each trader may swap with her once. `trade` and `reserve` work as usual, though while she's holding one object for you, you can't deal for another. An offer that she would refuse costs no turn, and nor does `ask Odile` or `look Odile`. The notes mark her stock `(cart)`, name the day if you have to wait for it, and say `only Odile` where a swap leads nowhere else.

Your rivals plan with the cart too. They see whom you visit, and guess your chain from it. **Magpie** makes offers on a hunch. **Fox** goes out of its way to take what you want, and reserves the house if another trader seems about to win. **Tortoise** checks where a swap leads before making it.

## What's proved

These hold for every town and every move, but they don't rule out a crash or a hang. They're about what the game does and knows. That it reads your line rightly, and prints what it knows rightly, is only tested. src/rules.stet states the rules apart from the code, and src/guarantees.stet has the lemmas that span modules.

**The referee** (src/market.stet, src/board.stet, src/guarantees.stet)
- Every object has exactly one owner, and none appears or vanishes.
- Tastes never change, and that includes Odile's.
- No trader ever gets something of less worth. A resident or Odile parts with an object only for one that they value more, and agrees to any allowed offer or reservation that they gain by.
- Nobody swaps with Odile before Thursday, or more than once. What she takes in stays with her.
- A reservation, with a resident or with Odile, runs to the end of the next day, or through Sunday if it's made then. Until then nobody else can take or reserve the object. While the race is on, its holder gets it by offering what they promised, even from a resident whom they have offended. The payment isn't held, so a rival may take that first.
- A resident who refuses a trader takes offense at that trader alone, unless the trader has already asked them. Nothing else gives offense, not even a move that's turned back for free.
- An offense lasts until the trader asks that resident, which they may do on any of their turns. Until then they can make that resident no offer or request, except to collect a reservation with the promised payment.
- The referee allows exactly the moves that the rules do. That includes Odile's rules on dealing, reserving and promising, and that she's never made an offer that she would refuse.
- A move that isn't allowed changes nothing. The referee's reason is a true fact, but that it's the one that stopped the move is only tested.
- Traders move in order, for fourteen rounds or until someone has the house.
- Each turn is recorded once, with the move that was made and all that it did. A swap moves its two objects and no other. Asking, waiting, reserving and a refusal move none.

**Who knows what** (src/main.stet, src/guarantees.stet)
- Each trader has a view of the town. It shows what's public, including Odile's taste, and the tastes of just those residents whom that trader has spent a turn asking.
- Every rival chooses its move from its own view at that moment, and that view is used for nothing else. Your turn's table, `town`, `notes` and `look` are made from your view.
- The public record of a turn shows nothing of anyone's tastes beyond one yes or no, and one remark at a swap. This doesn't cover what can be guessed from the moves that others choose, or from how towns are drawn.

**The rivals** (src/rival.stet)
- If a rival may offer for the house, and knows from what it has asked and seen that the offer will be taken, it makes that offer.
- If a rival has the week's very last move, isn't in the lead, and knows that it can have an object that's worth more than any other trader's, it makes a sure offer for such an object. Working out who is in the lead is only tested.

**The notes and the ending** (src/notebook.stet, src/ending.stet)
- Your notes keep exactly the tastes that fit what you have asked and seen, and the true one is always among them.
- When they name a quality that a resident adores, likes or hates, they're right. An offer that they call certain suits the resident, and one that they call hopeless doesn't. They're never in doubt about a resident whom you have asked, and are always sure and right about Odile.
- A trader's climb has each of their recorded swaps, once and in order, and nothing else. More worth always gets a better place. Ties are only tested.

**The town and your turns** (src/town.stet, src/game.stet)
- Every trinket starts with a chain of five swaps with residents to the house, if no rival interferes. The ending's way to the top is such a chain.
- Only `retire` or an allowed move costs you a turn, and such a move costs just one.
- An allowed move is always played, unless it's an offer or request that your notes show would be refused. That those are always turned back for free is only tested.
- Only `quit` gives up a race that's still on. After `retire` you end the race with what you held.
- If you trade in time for what you reserved, holding what you promised, you get it.

## What's only tested

- The screens. In generated games, a test holds each `YES`, `no`, `buys`, `goes for`, `dead end`, `only Odile` and named taste against the real tastes, each `(held)` against the reservations, each `(ask first)` beside a swap against the refusals and questions, and each `(cart)`, `Thursday` and offer of Odile's against her rules. Where an object goes for what you hold, the referee has to allow that swap exactly when the screen shows nothing in its way. And `look` may not have her stock on both sides of an object without a warning. `look Odile` and the advice when no resident will swap have examples. `likely` and `maybe` have examples, and so does `(ask first)` on a payment whose own resident is offended. Generated games also test that you're told of an offense when you give it, and by `look` while it lasts, and that being told to ask first never hides a hopeless offer.
- That all you're told comes from what you have asked and seen, apart from the chain in the ending. Pairs of generated games that differ in a hidden taste have to read the same, for as long as the same moves get the same answers.
- The printed ending, with its places, ties and winner, against the swaps seen in generated games.
- That a town is always found, that no chain is shorter than five swaps, that each trinket has three first steps, that nobody starts with what they adore, and that Odile starts with the right ten objects.
- The rest of the rivals' plans and guesses, including the turn that they allow for asking an offended resident, that none spends the week's last move on asking or reserving, or sits idle with only the cart to turn to, and that the move which a rival chooses is allowed.
- The reading of commands, including that every object, resident and rival in `town` can be looked at, and all the wording. test/player.py plays 480 games through the built program, and audits what it prints.

## What's checked at run time

The game stops with a panic if a new town's objects don't have one owner each, if a resident has a taste that the notebook doesn't allow for, or if a rival chooses a move that isn't allowed.
