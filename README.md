# From Paper Clip to House

This is a barter race through a town of peculiar wants, which you play a line at a time in the terminal. You start with a paper clip, and you have a week to swap your way up to the house before your rivals, the computer traders, do. Each day has two turns. The race ends as soon as someone has the house, and if nobody has it by Sunday night, the best possession wins.

## Building and starting it

With Stet installed, build the game in this folder, and then start it in either of these ways.

    stet build
    tmp/main                        # a random town, and two rivals
    tmp/main --town 42 --rivals 1   # a town by its number, and 1 to 3 rivals

## A first game

Start `tmp/main --town 42`. It prints the rules and a table of who owns what, and then your first turn.

    == Monday morning, turn 1 of 14 ==
    Magpie holds the darned sock [1]. Fox holds the spinning top [1].
    You hold the paper clip [1]: shiny, handy. What it might buy:
      maybe      rubber bat [2]    Jasper
      maybe      fish pen [2]      Hugo
      maybe      doorknob [2]      Fitz
      maybe      roller skate [3]  Cordelia
      long shot  cuckoo clock [4]  Dmitri
      long shot  teapot [3]        Dmitri
    Your move?

Cordelia might give you her roller skate. To find out, type `ask cordelia`.

    You find Cordelia alphabetizing her soup.
    Cordelia adores shiny, likes spooky, hates noisy.
      The camp stove [4] goes for: doorknob [2], teapot [3], lantern [3], crystal
        ball [4].
      The roller skate [3] goes for: YOUR paper clip, fish pen [2], honey jar [2]
        (cart), doorknob [2], rubber bat [2], teapot [3], fruitcake [3] (cart),
        lantern [3].
    Magpie calls on Cordelia for a private word.
    Fox calls on Cordelia for a private word.

    == Monday afternoon, turn 2 of 14 ==
    Magpie holds the darned sock [1]. Fox holds the spinning top [1].
    You hold the paper clip [1]: shiny, handy. What it might buy:
      YES        roller skate [3]  Cordelia
      maybe      rubber bat [2]    Jasper    buys roller skate [3]
      maybe      fish pen [2]      Hugo      buys roller skate [3]
      maybe      doorknob [2]      Fitz      buys camp stove [4]
      long shot  cuckoo clock [4]  Dmitri
      long shot  teapot [3]        Dmitri    buys camp stove [4]
    Your move?

The skate now says `YES`, so the swap is certain. Type `trade roller`.

    You swap the paper clip [1] for Cordelia's roller skate [3].
      Cordelia: "I adore shiny things. I can see my face in it!"
    Magpie offers the darned sock [1] for Fitz's doorknob [2], and is shown the
      door.
    Fox calls on Fitz for a private word.

    == Tuesday morning, turn 3 of 14 ==
    Magpie holds the darned sock [1]. Fox holds the spinning top [1].
    You hold the roller skate [3]: noisy, speedy. What it might buy:
      maybe      teapot [3]         Dmitri    buys camp stove [4]
      maybe      lantern [3]        Jasper    buys camp stove [4]
      maybe      crystal ball [4]   Gertrude  buys camp stove [4]
      maybe      cuckoo clock [4]   Dmitri
      maybe      hammock [5]        Ingrid
      long shot  velvet coffin [6]  Esme
    Your move?

Play on from there, or type `quit` to leave.

## How to play

These four commands each take a turn. The start of a name is enough.

| Command | What it does |
|-|-|
| `ask NAME` | It tells you a resident's tastes, in private. |
| `trade OBJECT` | It offers what you hold for that object. A refusal uses the turn too. |
| `reserve OBJECT with PAYMENT` | It has the object held for you through tomorrow, if its owner would take that payment. You needn't have the payment yet. |
| `wait` | It lets the turn go. |

The other commands are free. `town` lists every object and its owner, `notes` lists the tastes that you know, and `help` repeats the rules. `look OBJECT` and `look NAME` tell you about one object or person, and for a rival that's what they hold. `retire` waits out the week and shows the ending, and `quit` just leaves.

**Swaps.** Each object has a worth, which is shown in brackets, and two qualities. A resident values it at its worth, plus 3 for the quality that they adore, plus 2 for the one that they like, and less 2 for the one that they hate. They swap only for a gain. You can never swap down in worth, so ask ahead to avoid a dead end. The game does the sums, and rates each swap from `YES` to `no` by what you've asked and seen. An offer or a request that your notes show would fail is turned back for free.

**Reservations.** Nobody else can take or reserve an object while it's held for you, but a rival may still snatch the payment that you promised. A reservation that's made on Sunday ends that night. An object marked `(held)` is reserved for a rival.

**Offense.** A resident who refuses your offer or your request for a reservation takes offense, unless you've already asked them. They won't haggle with you again until you spend a turn on asking them, however long you wait. Until then your offers and requests there are turned back for free, and what you might get there is marked `(ask first)`. You can still collect a reservation with the payment that you promised, and you can still promise their objects to someone else. Your rivals are bound by the same rule.

**Odile the peddler** is your second chance. Her cart opens on Thursday morning. Her stock, which is marked `(cart)`, is the ten objects worth 2 to 9 that no resident starts with. She values it at its worth less 3, and anything else at its worth. So a town object buys stock of the same worth or up to 2 more, and what she takes in stays with her. Each trader may swap with her once. `trade` and `reserve` work as usual, but while she's holding one object for you, you can't deal with her for another. She never takes offense, and it costs no turn to ask her or to make an offer that she would refuse.

**Your rivals** see whom you visit, and guess your plans from it. Magpie makes offers on a hunch. Fox goes out of its way to take what you want, and reserves the house if another trader seems about to win. Tortoise checks where a swap leads before making it.

## What's proved

`stet prove` shows that these hold for every town and every move. They're about what the game does and knows, and not about how it reads your lines or words its replies. They don't rule out a crash or a hang. The proofs go by src/rules.stet, which states the rules apart from the code.

- **Objects and tastes.** Every object has exactly one owner, and tastes never change. No trader ever gets something of less worth. A resident or Odile agrees to an allowed offer or request exactly when they gain by it.
- **Moves.** The referee allows exactly the moves that the rules do, including the rules above on reservations, offense and Odile. Traders move in order, and each turn is recorded once, with all that it did.
- **Reservations.** A reserved object stays put until its time is up, unless its holder collects it. While the race is on, they get it by offering what they promised.
- **Offense.** Only a refusal gives offense, and only between that resident and that trader. Asking always ends it, and nothing else does.
- **Your turns.** Only `retire` or an allowed move costs you a turn, and such a move costs just one. It's always played, unless your notes show that it would be refused.
- **Secrets.** Each rival chooses its move from what's public and what it has asked. Your turn's table, `town`, `notes` and `look` are made from what's public and what you have asked. The record of a turn gives away at most one yes or no, and one remark at a swap. What can be guessed from the moves that others choose, or from how towns are drawn, isn't covered.
- **Your notes.** They keep exactly the tastes that fit what you have asked and seen. A taste that they name is right, and so is an offer that they call certain or hopeless.
- **Rivals.** A rival that may offer for the house, and is sure to get it, makes that offer. One that has the week's very last move and isn't in the lead takes a sure win, if it has one. Working out who is in the lead is only tested.
- **The town and the ending.** Every trinket starts with a chain of five swaps with residents to the house, and the ending's way to the top is such a chain. A trader's climb has exactly their swaps, in order, and more worth always gets a better place.

## What's only tested

`stet test --scripts` tests the rest, with examples and generated games. That includes 480 games played through the built program.

- **The screens tell the truth.** The tests read them as a player would, and compare the certain answers, the prices and the marks with the real tastes and rules. There are only examples for `likely`, `maybe`, `look Odile` and the mark on a payment whose own resident is offended.
- **The wording keeps secrets.** Two games that differ in one hidden taste have to read the same, for as long as you have asked and seen the same in each. Only the ending's way to the top may give more away.
- **A move is turned back for the right reasons.** Each of the referee's objections is proved to be a true fact, but the tests check which reasons you're given, and that a hopeless offer is always free.
- **The printed ending is right.** The tests check its swaps, places, ties and winner.
- **Towns are fair.** A town is always found, no chain is shorter than five swaps, and each trinket has three first steps. Nobody starts with what they adore, and Odile has the right stock.
- **The rivals play sensibly.** The tests check the rest of their plans and guesses, and that the moves they choose are allowed.
- **Commands are read rightly.** Every object, resident and rival in town can be looked at by name.

Three things are also checked as the game runs. It stops if a new town's objects don't have one owner each, if a resident has a taste that the notes don't allow for, or if a rival chooses a move that isn't allowed.
