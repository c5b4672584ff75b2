# Reviews

## 2027-01-09, at 42a1324

**No bug found.** Three smaller things are below, for the owner to decide.

### What was tried
- 4,500 games through the built program, with 1 to 3 rivals, by players who guess, reserve and try forbidden moves. A model of the rules, written apart from the program, checked every trader's moves, which lines were turned back, each reservation and offense, the verdicts on residents' objects and their `(ask first)` marks in the turn's table, `town` and `look`, and the ending's climbs and places. It never disagreed. It didn't check `Thursday`, `(cart)`, `only Odile` or the lists after `goes for`.
- The rivals in those games. None passed up a sure win. In 30 turns a rival waited though it had a sure way up, and in the three games that I read it was waiting for the cart or for a reservation to end. Fox doesn't count another trader's turn of asking, as NOTES.md says, but on Sunday it never blocked the house when the others were all out of turns to ask and offer.
- `retire` on the first turn in 30,000 towns. All reached the ending, and the slowest took 0.2 s.
- Odd input: half commands, ambiguous names, a line of 6 MB, no last newline, the game's own output, a closed input, and options at and past their limits. None crashed it or cost a turn that it shouldn't.

### For the owner to decide
1. **Should "ask first" also say that the offer is hopeless?** In `--town 42`, type `trade camp stove` twice. The second reply is only "Cordelia is offended, and won't haggle with you: ask Cordelia first." Spend a turn on `ask cordelia` and try again, and it's "You know that Cordelia won't give the camp stove for the paper clip", which the game knew before you asked. So following its advice can waste one of fourteen turns. It meets the ticket, and a test expects it. But the screens don't mark a `no` as `(ask first)`, and NOTES.md gives both reasons for a move that's "forbidden for another reason too". I'd give both here as well.
2. **Should `goes for` warn that only the promised payment will do?** This is the second open question in NOTES.md. In `--town 1922 --rivals 3`, type `reserve cuckoo clock with lantern`, `trade cuckoo clock`, `trade rubber bat` and `look cuckoo`. It says "It goes for: YOUR rubber bat" and "It's held for you through Tue", with no mark, but `trade cuckoo` is turned back until you ask Esme. The turn's table and `look rubber` do mark that swap. A player who plans from `look cuckoo` counts one turn too few, and here the asking outlasts the reservation. I'd mark it whenever a payment other than the promised one is listed.
3. **Should `look` know the rivals?** `look Fox` answers "Nothing and nobody in town has that name", though `town` lists Fox as an owner and `help` offers `look NAME`. It costs nothing.

## 2027-01-09, again, at d95739c

**One small bug, on the `look` screen.** Four other things are below, for the owner to decide. The three above are still open.

### What was tried
- The screens that the first review's model left out. In 11,000 games through the built program, a new model checked the turn's table, `town`, `notes`, and `look` at every object, every resident and Odile. It covered `Thursday` and the later days, `(cart)`, `(held)`, `dead end`, `only Odile`, the lists after `goes for` and `buys`, Odile's offers, and the advice when no resident will swap. 2,000 of the games steered for dead ends and reservations at the cart. No sure price was false, and no "nothing that you can get" was later contradicted. Only the bug below disagreed.
- The rivals in those games, and in 9,000 where the player only waits. None made an offer that it knew to be hopeless, or sat idle with only the cart to turn to. None asked or reserved on its last turn, apart from Fox blocking the house.
- 600 towns against builds from before Odile and before offense. The residents' objects, the tastes and the way to the top were the same. Free commands between the moves, and capitals, didn't change the ending.
- Play at a terminal, with a backspace, an arrow key, bytes that aren't UTF-8, and Ctrl-D within a line and on its own.

### Bug
1. **`look` at a reserved object can show a chain that needs two swaps with Odile, with no warning.**
   - Input: in `--town 73`, type `trade rubber bat`, `trade cheese wheel`, `trade hammock`, `ask Agatha`, `trade truffle pig`, `trade roller skate`, `trade cuckoo clock` and `look suit`.
   - Right answer: the cart on one side of the suit of armor alone, or else the warning "You have one swap with Odile". NOTES.md says that no chain shown needs two swaps with her, and that `look` names her stock both as a payment and as what an object buys only if there's another sure payment, and then warns.
   - What it did: it said "It has no price that you're sure of", "It's held for Fox through Fri, against the lantern [3] (cart)" and "It buys (YES): beehive [6] (cart), velvet coffin [6] (cart), ...", and gave no warning.
   - It happens with your own reservation too. In `--town 2461`, type `trade fish pen`, `trade lantern`, `trade generator`, `reserve tuba with crystal ball`, `trade teapot`, `trade fruitcake`, `reserve beehive with hammock`, `trade loom` and `look beehive`.
   - About one game in 25 had such a screen. The harm is slight: in the cases that I read, the promised payment was worth less than what the player held, so they couldn't have started down that chain.

### For the owner to decide
1. **Should a rival take a sure win on Sunday night?** In `--town 403`, type `retire`. Fox has the week's last move, and holds the snowmobile [8]. It has asked Leopold, so knows that he'll give the speedboat [9], which wins the game. It offers for the house instead, at 1 chance in 54, and loses to Magpie. This happened in 7 of about 4,600 games that reached the last move, and Magpie and Tortoise do it too. No rule forbids it, and the test of the last move asks only that a rival aim at least as high. But README.md says that none "throws away the week's last move", and the first review's "none passed up a sure win" is true only of the house. I'd have the last mover take the win.
2. **Should `maybe` count on nobody starting with what they adore?** NOTES.md says that the notes don't, and that a `maybe` is a chance of less than a half. On turn 1 in 2,000 towns, 57% of the 9,016 swaps marked `maybe` would have been accepted, and none was marked `likely`. So the screen undersells an early guess, which may be part of why guessing paid better than asking.
3. **Should `look` at Odile's stock say when she'll deal?** In `--town 42` on Monday, `look fruitcake` says "It goes for: YOUR paper clip", with no `Thursday` or `(cart)`. After `trade roller`, five waits and `reserve tuba`, `look toboggan` says "It goes for: YOUR roller skate", though `look roller` rightly says `Saturday`. Trying it is free, but a plan made from that screen can be days out.
4. **Should you be able to promise what Odile has taken in?** Nobody can ever get it back. In `--town 10211 --rivals 3`, type `trade cuckoo clock`, `ask Gertrude`, `trade crystal ball`, `ask Leopold`, `ask Agatha`, `ask Kiki` and `ask Barnaby`. Odile has taken in the mummy, yet `reserve pipe organ with mummy` succeeds. It uses the turn and your one reservation of the organ, on a promise that can't be kept, and says nothing of that. NOTES.md allows it ("They needn't be able to pay for it"). I'd turn it back for free.
