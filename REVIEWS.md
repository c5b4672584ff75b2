# Reviews

## 2027-01-09, at 42a1324

**No bug found.** Three smaller things are below, for the owner to decide.

### What was tried
- 4,500 games through the built program, with 1 to 3 rivals, by players who guess, reserve and try forbidden moves. A model of the rules, written apart from the program, checked every trader's moves, which lines were turned back, each reservation and offense, the verdicts on residents' objects and their `(ask first)` marks in the turn's table, `town` and `look`, and the ending's climbs and places. It never disagreed. It didn't check `Thursday`, `(cart)`, `only Odile` or the lists after `goes for`.
- The rivals in those games. None passed up a sure win. In 30 turns a rival waited though it had a sure way up, and in the three games that I read it was waiting for the cart or for a reservation to end. Fox doesn't count another trader's turn of asking, as NOTES.md says, but on Sunday it never blocked the house when the others were all out of turns to ask and offer.
- `retire` on the first turn in 30,000 towns. All reached the ending, and the slowest took 0.2 s.
- Odd input: half commands, ambiguous names, a line of 6 MB, no last newline, the game's own output, a closed input, and options at and past their limits. None crashed it or cost a turn that it shouldn't.

### For the owner to decide
1. **Should "ask first" also say that the offer is hopeless?** In `--town 42`, type `trade camp stove` twice. The second reply is only "Cordelia is offended, and won't haggle with you: ask Cordelia first." Spend a turn on `ask cordelia` and try again, and it's "You know that Cordelia won't give the camp stove for the paper clip", which the game knew before you asked. So following its advice can waste one of fourteen turns. It meets the ticket, and a test expects it. But the screens don't mark a `no` as `(ask first)`, and NOTES.md gives both reasons for a move that's "forbidden for another reason too". I'd give both here as well.
2. **Should `goes for` warn that only the promised payment will do?** This is the second open question in NOTES.md. In `--town 1922 --rivals 3`, type `reserve cuckoo clock with lantern`, `trade cuckoo clock`, `trade rubber bat` and `look cuckoo`. It says "It goes for: YOUR rubber bat" and "It's held for you through Tue", with no mark, but `trade cuckoo` is turned back until you ask Esme. The turn's table and `look rubber` do mark that swap. A player who plans from `look cuckoo` counts one turn too few, and here the asking outlasts the reservation. I'd mark it whenever a payment other than the promised one is listed.
3. **Should `look` know the rivals?** `look Fox` answers "Nothing and nobody in town has that name", though `town` lists Fox as an owner and `help` offers `look NAME`. It costs nothing.
