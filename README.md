# The Very Polite Navigator

A rally game in thick fog. Your navigator calls every bend before you can see it, but his
translator turns each warning into a compliment. "Your hair looks tidy" might be an easy left, and
then "I would go to war for your hair!" is a hairpin.

It's a web page that draws on a 2D canvas, written in Stet. Stet's pages are experimental, and this
one has been tried only in Chromium.

    stet run --watch                  # serves it at http://127.0.0.1:8080
    stet prove --thorough             # proves the claims
    stet test --thorough --scripts    # needs Node 22.15 or later, and Chromium
    stet release                      # writes the site to site/dist

## How to play

Steer with ← and →, go with ↑ and brake with ↓, or use W, A, S and D. Space is the handbrake, P or
Escape pauses, and M turns the sound and the voice off. A touch screen gets pads for your thumbs,
without a handbrake.

- **A rally is three stages,** at dawn, dusk and midnight. Its number decides the roads and the
  code, and is in the address, so you can send a rally to a friend.
- **One topic means left and another means right.** The warmer the praise, the tighter the bend.
  From stage 2, three more compliments stand for a jump, a water splash and a narrow road, and their
  warmth means nothing.
- **Between stages,** a map shows what each compliment was about, and you can pencil in guesses.
  They appear beside their compliments as you drive, right or wrong.
- **After the rally,** the phrase book gives every compliment's meaning, and marks your guesses.
- **You chase a ghost:** the Vicar, the Duchess, the Baron, or your own best drive of that rally.
  The browser keeps your best for eight rallies, if it took no more than 20 minutes. A rally that's
  under way doesn't survive a reload.
- **Hitting a wall hard stalls the engine.** If you face the wrong way, the marshals turn you round.

## The rules that it keeps

These are proved, for every road and every way of driving. The files are in site/src/rules.

| Rule | Where |
|-|-|
| Within a rally, two calls have the same words exactly when they stand for the same feature, on whichever stage. | code.stet, rally.stet |
| Two bends share a topic exactly when they go the same way, and the tighter of two has the warmer grade of praise. | code.stet |
| The notes are true to the road's turn, height and width at every meter. Every bend and hazard has a note, with its real start and end, and a bend is graded by its sharpest meter. | survey.stet, road.stet |
| The calls are those notes in road order, with none skipped or repeated. | navigator.stet, run.stet |
| Each call is made at least 55 meters before its feature, which is further along the road than the fog lets you see. It's also more than three seconds ahead, at the speed that the car had a hundredth of a second earlier. | navigator.stet, run.stet, stage.stet |
| No call is early: it waits until its feature is within 55 meters, or within 20 meters and three seconds' driving. | navigator.stet |
| From 55 meters before a feature until its end, its call is in the list that the page is given to show. | navigator.stet |
| The phrase book has every compliment from the rally's runs, and only beside the warning that it stood for. | rally.stet |

These are only tested:

- The road on the ground follows those measurements, and doesn't run into itself.
- The meter of road that the navigator is given is the one nearest to the car, and the car stays
  between the walls.
- A driver who never lifts still has over two seconds from each call to its bend.
- The handling, the ghosts, the times and the saved records.
- What the page shows and says. The page tests drive a whole rally, and read back its cards, times,
  notebook and phrase book. They check only a few pixels of the canvas.

No test listens to the engine or the real voice, and the handling was tuned against simulated
drivers and not by hand.

## The code

- site/src/rules has the roads, the code, the navigator and the car, and knows nothing of the page.
- site/src/scene paints the view through the fog, and site/src/sound makes the noise.
- site/src/game.stet has the state, and site/src/views has the screens.

The tables are Stet's extra/data_table, and the pause uses its dialog. Its shortcuts widget handles
P, M and Escape, but not the driving keys, since it reports presses and those have to be held.
