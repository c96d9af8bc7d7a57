# The Very Polite Navigator

A rally game in thick fog. Your navigator calls every bend before you can see it, but his
translator turns each warning into a compliment. "Your hair looks tidy" might be an easy left, and
then "I would go to war for your hair!" is a hairpin.

It's a web page that draws on a 2D canvas, written in Stet. Stet's pages are experimental, and this
one has been tried only in Chromium.

    stet run --watch                  # serves it at http://127.0.0.1:8080
    stet prove --thorough             # proves the claims
    stet test --thorough --scripts    # needs Node 22.15 or later, and Chromium
    stet release                      # writes the site to site/dist

## How to play

Steer with ← and →, go with ↑ and brake with ↓, or use W, A, S and D. Space is the handbrake, P or
Escape starts or ends a pause, and M turns the sound and the voice off or on. M also works on the
title and in the pause, unless you're typing in a field, and the list of keys says whether the sound
is on. A touch screen gets pads for your thumbs, without a handbrake. A tap on Pause, on Sound or on
one of the pause's four buttons counts once, whatever other fingers are down.

- **A driving key counts whenever it's down** while the car is being driven, even if it was pressed
  before a pause, during it, or before the stage began. So with the same keys down, a stage takes
  the same time however often you pause. A thumb that stays on a pad counts after a pause too. A
  held key never ends a pause.
- **A key that has been let go never counts,** wherever that happened. Leaving the window pauses and
  forgets the keys. They're also forgotten wherever the browser hides them from the page: in a
  guess's open list, in the browser's own menu, and under the Command key.
- **A rally is three stages,** at dawn, dusk and midnight. Its class, Club or Masters, and its
  number decide the roads and the code. Both are in the address, so you can send a rally to a
  friend: `?rally=7&class=masters` is Masters rally 7, and any other class means Club.
- **In Club, one topic means left and another means right.** The warmer the praise, the tighter the
  bend. From stage 2, three more compliments stand for a jump, a water splash and a narrow road, and
  their warmth means nothing. The notebook says so after stages 1 and 2, but not which they are.
- **Between stages,** a map shows what each compliment was about, and you can pencil in guesses.
  They appear beside their compliments as you drive, right or wrong. The map has a sign at each
  jump, water splash and narrow road, and stays in view while the notebook scrolls. It's above the
  rows on a phone that's upright, and beside them on one that's sideways.
- **After the rally,** the phrase book gives every compliment's meaning, and marks your guesses.
- **You chase a ghost:** the Vicar, the Duchess, the Baron, or your own best drive of that rally.
  The browser keeps your best for each of the last eight rallies that you finished, if it took no
  more than 20 minutes. The results say so when a drive took longer. A best outlasts a killed
  browser, as a saved rally does.
- **Hitting a wall hard stalls the engine.** If you face the wrong way, the marshals turn you round.

## The notebook in the pause

- **"Notebook" in the pause opens it,** in both classes. "Back" or Escape returns to the pause, and
  P to the road, unless that P is part of a warning that you're typing, such as "Jump", in any mix
  of capitals. The car, the ghost, the stopwatch and the calls stand still meanwhile.
- **Its rows** are the compliments heard on finished stages and on this attempt, in the usual order.
  With none yet, it says so.
- **Its map ends where the fog begins,** and so do its signs and lit parts, so that a pause is no
  way to read a bend in place of its call. A marker shows where the car is and which way it faces.
  The map is turned as at the stop, and zoomed to the road so far. Pointing at a row lights it as at
  a stop, but nothing can be asked.
- **A compliment has one guess,** wherever it was made. Guesses outlast "Restart this stage", even
  if their rows have to be heard again.
- **From stage 2, a guess is saved at once,** with the finished stages and never the one that's
  under way. On stage 1, nothing is saved.

## Masters

- **The fog is thicker.** You see 24, 21 and 18 meters on the three stages, and not 48, 42 and 36.
- **Every stage has all eight bends, and at least two linked pairs,** where a bend starts within 5
  meters of the end of one the other way. Each has its own call. The first is never easy, since
  even the Baron hits the wall when a fast bend runs straight into a sharper one.
- **Stages 2 and 3 add the three hazards, "Left tightens" and "Right tightens".** A bend tightens
  exactly when its first 30 meters are no sharper than easy, and it then becomes a hairpin. It gets
  one call, timed from its gentle start.
- **The code's pattern is secret** until the phrase book. Either each side has a topic and warmer is
  tighter, or each side has a topic and cooler is tighter, or each of easy, medium, tight and
  hairpin has a topic and the warmth gives the side. Each is used in at least a quarter of all
  rallies. The other five features have a topic each, and their warmth means nothing.
- **A card's color, the navigator's face and voice, and the notebook's order** go by the words
  alone.
- **The stop after each stage allows two questions,** and unused ones don't carry over. A
  compliment lights the map only once you've asked about it, and then does so for the rest of the
  rally. Asking neither makes nor marks a guess. A reload during a stage goes back to the stop
  before it, with whatever questions were left there.
- **Starting the same rally afresh brings back its questions.** It starts with nothing asked,
  whether it was finished, given up or left unfinished.
- **A question is saved at once.** If that fails while the browser still holds an older save, the
  question is neither answered nor spent, since a reload would give it back. However many copies of
  the page have a saved stop open, it allows two questions between them.
- **The classes share the eight records and the one saved rally,** but nothing of one ever counts
  for the other. Whatever was saved before there were classes is Club's. "A new rally" keeps the
  class.

## An unfinished rally

- **The browser keeps one,** from its first notebook screen until its phrase book is opened. It has
  the class and number, the ghost, the finished stages, the guesses and the questions, and is saved
  whenever they change. If the browser has no room for your best, the rally stays saved after its
  phrase book too, and driving it again asks first. So once you've seen the last stop, a killed
  browser leaves you one or the other, unless the drive was too long to keep, or the browser could
  store neither.
- **"Carry on with rally N"** is then on the title, whatever the address. It opens the notebook
  screen after the last finished stage, as you left it, so a stage that was under way is driven
  again. The rally counts for "Your best" like any other. The ghost is the one that you set out
  against, even if your best has changed since.
- **"Give up the rally" asks first** once the car has crossed stage 1's finish line, and so does
  "Start the rally" while a rally is saved. The question names the rally, and starts on the answer
  that keeps it. Agreeing drops that rally's save, unless another copy has saved since, and
  declining changes nothing.
- **The browser asks before you leave** only during a stage, paused or not, or between stages if
  saving failed or the copy is out of date. The notebook screen then says so, and the game plays on.
  A save that can't be read is ignored.

## Several copies of the page

A second tab is another copy, and so is a page that the browser's Back button brings back. A copy is
*out of date* while the browser holds a save, of any rally, other than the one that this copy last
wrote or carried on from.

- **A saved stage, guess or question is never lost without your say-so.** A copy that's out of date
  never replaces or drops the save unasked, and it neither answers nor spends a question.
- **From its first stop, its notebooks say so,** and offer "Carry on with" the saved rally. That
  opens it as the title does, in place of whatever this copy hadn't saved.
- **It can still be played, unsaved,** and its drive counts for "Your best". Giving it up, or
  opening its phrase book, leaves the save alone, even if that's of the same rally.
- **"Start afresh" drops only the save that it asked about,** and not one that's made while the
  question is open.
- **While the browser holds no save, any copy may save.** It does so at its next guess, question or
  stop.

## Limits

- P and M need a keyboard with Latin letters. Escape and the buttons do the same jobs.
- A Masters stop scrolls sideways on a screen under about 350 pixels wide.
- A slow voice can end a call late, after its feature has begun. The cards are never late.
- A key that's held all through opening a guess's list has to be pressed again, since the page can't
  tell whether it was let go there. A browser too old for CSS's `:open` can't tell that a list is
  open, so there a key that's let go in one counts until it's pressed again.
- A browser has no lock on its storage, so of two copies that save within a few milliseconds, the
  later wins. The other is then out of date.
- Once a tab's best has found no room, and a second tab has then stored one, the first tab stores no
  more bests. It says that it couldn't save, and its next rally stays saved.

## The rules that it keeps

These are proved, for every road and every way of driving. A *feature* is a bend or a hazard. A
*note* says where one starts and ends and what it is, and a *call* is the compliment that's said for
it. A file with no folder is in site/src/rules.

| Rule | Where |
|-|-|
| Within a rally, two calls have the same words exactly when they stand for the same feature, on whichever stage. | code.stet, rally.stet |
| The eight bends follow the rally's pattern, and each other feature has a topic that nothing else uses. In Club, the pattern is always that warmer is tighter. Wherever warmer is tighter, a bend's words end in an exclamation mark exactly when it's tight or a hairpin. | code.stet, stage.stet |
| The notes are true to the road's turn, height and width at every meter. Every bend and hazard has a note, with its real start and end, and a bend is graded by its sharpest meter, unless it tightens. A note says that it tightens exactly when its first 30 meters are no sharper than easy and a later one is a hairpin's. | survey.stet, road.stet |
| The car is only ever in water where the notes have a water splash. | car.stet |
| The calls are those notes in road order, with none skipped, repeated or taken back. Nobody finishes a stage without having had them all. | navigator.stet, run.stet |
| Each call is made at least 55 meters before its feature. It's also more than three seconds ahead, at the speed that the car had a hundredth of a second earlier. | navigator.stet, run.stet |
| No call is early: it waits until its feature is within 55 meters, or within three seconds' driving plus 20 meters. | navigator.stet, run.stet |
| No piece of gravel, water or wall, and no banner, spectator or ghost, is painted further along the road than the stage's fog lets you see, and every feature that near has been called. | site/src/scene/scene.stet, stretch.stet beside it |
| The cards are given just the calls whose features aren't yet behind the car, with the nearest first. So each call is there from at least 55 meters before its feature until that ends. | navigator.stet |
| The voice is handed each new call once, in its own words and in road order, and nothing else. Keeping track of which calls are new, and hushing it only when the sound is off or the driving stops, are only tested. | site/src/sound/voice.stet, site/src/app.stet |
| The car waits for the countdown, and the stopwatch counts every hundredth of a second that's driven from then until the finish line. | run.stet |
| A rally's class and number decide its code and all three roads. The stages come in order, and the next can't start until the car has finished the last. Restarting one keeps its road, the earlier stages, the guesses and the questions. | rally.stet |
| The notebook has just the compliments heard on finished stages and on this attempt, in the order of their topics and then their warmth. | rally.stet |
| A rally starts with nothing asked. The rules allow a question about a new compliment exactly when you're at a Masters stop that has had fewer than two. Asking changes no guess. Guessing and driving on change no question, and guessing changes no stage and no other guess. | rally.stet |
| In Masters, the map is given nothing to light for a compliment that hasn't been asked about. For any other compliment, and in Club, it's given every part of the stage that the compliment was said for, as far as the map goes. That no other part of the road is lit is only tested. | rally.stet |
| During a stage, the map is told to end as far ahead of the car (or of the start line, if the car is behind it) as the fog lets you see, and never past the finish. Every feature that starts before that end has been called, and nothing beyond it is given to be lit. | run.stet, rally.stet |
| The phrase book has each of its class's warnings once, and every compliment that you heard. Each is beside only the warning that it stood for, and your latest guess at it. | rally.stet |
| A drive becomes your best exactly when it took no more than 20 minutes, and that rally has no record or a slower one. Otherwise the old best stays, and counts as the latest record. The latest seven records of other rallies stay as they were. A best from one class is never offered in the other. Adding up a drive's time, finding your best again, and joining the records with those that an earlier version stored, are only tested. | records.stet |
| A rally that's rebuilt from its save has the same class, number, code, guesses and questions. It has just the stages that were over, and never one that was under way, with the same roads, times, walls and calls. If those took no more than 20 minutes, your path through them is kept too, to make a ghost from. So is the path of the ghost that you're chasing. | save.stet |
| The page deletes a save only after you've said yes to a question, or once a rally is over and the browser has taken the records. Which save it deletes, and when it replaces one, are only tested. | site/src/app.stet |

**The proofs are about one copy of the page.** The rules for several copies are only tested, with
three tabs that act at random, and with the real Back button in test/back.mjs.

One rule is checked whenever a meter of road is made: it can't have two features, such as a jump in
a bend. The proof about the notes relies on that. Another is checked whenever a stage is made: no
Club bend tightens. The proof about the phrase book relies on that.

The proofs go by the road's measurements, and cover what's handed to the screen and the voice, but
not what's then drawn or heard. They count any speed over 100 meters a second as 100. These are only
tested:

- The road on the ground follows those measurements, is straight where it has no note, and doesn't
  run into itself. Every stage has every kind of bend, and the class's other features join from
  stage 2. Every Masters stage has two linked pairs or more.
- Each pattern is used in at least a quarter of the 9999 Masters rallies.
- Over Masters rallies 1 to 50, a driver with the Baron's skill who ignores the calls takes at least
  10% longer than the Baron, and longer than the Duchess. The rivals finish each in order, and
  average no more than a wall a rally.
- Club's first 100 rallies have the roads and codes that they had before there were classes, and a
  record and a save from then open as Club's.
- In Masters, the cards' colors, the navigator's face and the voice's pitch go by the words alone,
  and the notebook screens explain all three patterns.
- That a question is saved before it's answered, that the page lights only what it's given, and
  that each class races its own ghosts, both the rivals and your best.
- The map has a sign at each hazard, and its labels are clear of their dots. It stays in view on a
  laptop, and on a phone either way up. The title fits a laptop and a phone.
- The notebook in the pause: its keys, its marker, that its map draws no road or sign beyond where
  it's told to end, and that a drive goes on exactly as if it had never been opened. Also that the
  pause, the stops, the cards and the phrase book show the same guess.
- The meter of road that the navigator is given is within one of the nearest to the car. The car
  stays between the walls, and never does more than 40 meters a second.
- A driver who never lifts still has over two seconds from each call to its bend.
- Warmer grades of praise really read as warmer. code.tests holds one reader's judgment of all 40
  compliments, so a new one has to be judged there.
- The cards. A test reads them every second through a stage on a phone's screen, for their words,
  distances, order, places and color classes. The colors themselves are read from style.css.
- The voice is asked as each call is made, through a stage and into the next, and across a pause, a
  restart and a spell with the sound off.
- Calls that come close together wait their turn to be spoken. On two crowded stages, a voice of 16
  letters a second ends each before its feature. A slower one can run late, but the cards can't.
- A call never cuts off the one before it. test/speech.mjs drives the built page flat out through
  two stages of rally 80, and the browser's own speech must be asked to speak, and never to stop.
- Each bend's sign points its own way on the screen, and further round for a tighter bend. Each
  hazard's sign shows that hazard, by one viewer's judgment of the pictures in warning.tests.
- The fog thickens until it hides everything at the stage's sight, and the road reaches that far.
- The handling, the keys and pads, the ghosts and that they drive your roads, the gaps to them, and
  saving the records.
- M works wherever it's listed, and a pause outlasts a key that's still held. The car goes by the
  keys that are down, through random presses on every screen of a stage. Each warning can be typed
  in mixed capitals. A tap counts once among other fingers, which are Chromium's emulated ones.
- From the last stop on, the storage that outlasts a kill has your best or the rally, even if it's
  full. Bests that an earlier version stored are still offered, raced, beaten and pushed out.
- When a rally is saved, that its text reads back, and that it fits beside eight records. Also when
  the page asks before losing or leaving a rally, and which rally's save a yes drops.
- The rest of what the page shows. The page tests drive a whole rally, and read back its times,
  notebook and phrase book. They check only a few pixels of the canvas.

No test hears the engine or a real voice. test/killed.mjs kills a real Chromium after the phrase
book, and looks for the best. That a saved rally outlasts a real kill was tried by hand.
Trees, bushes, boulders and sheep fade by their distance from the car and not along the road, since
they don't mark any feature. The handling was tuned against simulated drivers and not by hand.

## The code

- site/src/rules has the roads, the code, the navigator and the car, and knows nothing of the page.
- site/src/scene paints the view through the fog, and site/src/sound makes the noise.
- site/src/game.stet has the state, and site/src/views has the screens.
- site/src/opponents.stet keeps the records in the browser, and unfinished.stet the saved rally.
- site/src/controls.stet follows the keys and thumbs that are down.
- test/ has scripts for what only a real browser shows: its speech, its Back button and a kill.

The tables are Stet's extra/data_table, and the pause, its notebook and the questions use its
dialog. Its shortcuts widget handles P, M and Escape, but not the driving keys, since it reports
presses and those have to be held.
