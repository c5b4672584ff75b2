# From Paper Clip to House

A barter race through a town of peculiar wants, played a line at a time in the terminal. You have a paper clip and a week of fourteen turns. Swap your way up to the house before the computer traders do. If nobody has it by Sunday night, the best possession wins.

    stet build
    tmp/main                        # a random town, and two rivals
    tmp/main --town 42 --rivals 1   # a town by its number, and 1 to 3 rivals

## Playing

| This takes a turn | and |
|-|-|
| `ask NAME` | tells you a resident's tastes, in private |
| `trade OBJECT` | offers what you hold for it. A refusal uses the turn too |
| `reserve OBJECT with PAYMENT` | has it held through tomorrow, if its owner would take that payment. You needn't have the payment yet |
| `wait` | lets the turn go |

`town`, `notes`, `look OBJECT`, `look NAME` and `help` are free. `retire` waits out the week and shows the ending, and `quit` just leaves. The start of a name is enough. In `tmp/main --town 42`, try `ask cordelia` and then `trade roller`:

    You swap the paper clip [1] for Cordelia's roller skate [3].
      Cordelia: "I adore shiny things. I can see my face in it!"

Each object has a [worth] and two qualities. A resident values it at its worth, +3 for the quality they adore, +2 for the one they like and -2 for the one they hate, and swaps only for a gain. You can never swap down in worth, so ask ahead to avoid a dead end. The game does the sums, and marks each swap from `YES` to `no` by what you've asked and seen.

Your rivals see whom you visit, and guess your chain from it. **Magpie** makes offers on a hunch. **Fox** goes out of its way to take what you want, and reserves the house if you seem about to win. **Tortoise** checks where a swap leads before making it.

## What's proved

These hold of the referee, src/market.stet, for every town and every move.

- Every object has exactly one owner, and none appears or vanishes.
- Tastes never change.
- No trader ever gets something of less worth. A resident parts with an object only for one that they value more, and agrees to any allowed offer or reservation that they gain by.
- A reservation runs to the end of the next day. Until then nobody else can take or reserve the object. While the race is on, its holder gets it by offering what they promised.
- What a trader is shown has the public board, and the tastes of just those residents whom that trader has spent a turn asking.
- A move that the referee won't allow changes nothing.

## What's only tested

- Which moves are allowed, the order of turns and the end of the race.
- That the public board gives away no more than one remark a swap and each yes or no, and that a rival decides from what it's shown and nothing else.
- That your notes never rule out the truth, and that the ending lists the real swaps and the right winner.
- That every trinket starts five swaps from the house.
- The rivals' plans and guesses, the reading of commands, and all the wording. test/player.py plays 120 games through the built program, and audits what it prints.

That a new town's objects start with one owner each is checked at run time.
