# The Very Polite Navigator

This is a rally game in thick fog. Your navigator calls every bend before you can see it, but his
translator turns each warning into a compliment. "Your hair looks tidy" might be an easy left, and
then "I would go to war for your hair!" is a hairpin. You have three stages in which to crack his
code, and a ghost to beat while you do it.

The game is a web page that draws on a 2D canvas, and it's written in Stet. Stet's pages are
experimental, and this one has been tried only in Chromium.

## Your first stage

You need Stet, and Node 22.15 or later. Run this in the project's folder:

    stet run

1. Open <http://127.0.0.1:8080/?rally=1>, which is Club rally 1, and choose "Start the rally".
2. Hold ↑ from the countdown on, and don't steer. The walls will do that for you.
3. About two seconds after the start, the first card says "Your dancing harms nobody." and "80 m".
   The road then bends gently to the right, so you've learned one phrase.
4. Keep ↑ down until the car stops beyond the finish. The screen says "Stage 1 of 3 complete" and
   "Fawning Wood". Your time is 2:47.64, which is 60.42 seconds behind the Vicar, with 12 walls.
5. Point at "Your dancing harms nobody." in the notebook, and the map lights two easy right bends.
   Choose "Easy right" beside it, and go on to stage 2. It's quicker if you steer.

## How to play

### A rally

- **A rally is three stages,** at dawn, dusk and midnight. Its class, Club or Masters, and its
  number decide the roads and the code. Both are in the address, so you can send a rally to a
  friend: `?rally=7&class=masters` is Masters rally 7, and any other class means Club. "A new rally"
  keeps the class.
- **In Club, one topic means left and another means right.** The warmer the praise, the tighter the
  bend. From stage 2, three more compliments stand for a jump, a water splash and a narrow road, and
  their warmth means nothing. The notebook says so after stages 1 and 2, but not which they are.
- **Each stage ends at a stop,** where a map shows what each compliment was about, and has a sign at
  each jump, water splash and narrow road. You can pencil guesses into the notebook there, or in a
  pause. They appear beside their compliments as you drive, right or wrong.
- **After the last stop,** the phrase book gives every compliment's meaning, and marks your guesses.
- **You chase a ghost,** which is the Vicar, the Duchess, the Baron, or your own best drive of that
  rally. The browser keeps your best for each of the last eight rallies that you finished, if it
  took no more than 20 minutes. The results say so when a drive took longer.
- **Hitting a wall hard stalls the engine.** If you face the wrong way, the marshals turn you round.

### The controls

| Keys | What they do |
|-|-|
| ← and →, or A and D | Steer |
| ↑ or W | Go |
| ↓ or S | Brake |
| Space | Pull the handbrake |
| P or Escape | Start or end a pause |
| M | Turn the sound and the voice off or on |

A touch screen gets pads for your thumbs, without a handbrake, and buttons for Pause and Sound.

### Masters

- **The fog is thicker.** You see 24, 21 and 18 meters on the three stages, and not 48, 42 and 36.
- **Every stage has all eight bends, and at least two linked pairs,** where a bend starts within 5
  meters of the end of one the other way. Each has its own call. The first is never easy, since
  even the Baron hits the wall when a fast bend runs straight into a sharper one.
- **Stages 2 and 3 add the three hazards, "Left tightens" and "Right tightens".** A bend tightens
  exactly when its first 30 meters are no sharper than easy, and it then becomes a hairpin. It gets
  one call, timed from its gentle start.
- **The code's pattern is secret** until the phrase book. Either each side has a topic and warmer is
  tighter, or each side has a topic and cooler is tighter, or each of easy, medium, tight and
  hairpin has a topic and the warmth gives the side. Each is used in at least a quarter of all
  rallies. The other five features have a topic each, and their warmth means nothing.
- **A card's color, the navigator's face and voice, and the notebook's order** go by the words
  alone.
- **Each stop allows two questions,** and unused ones don't carry over. A compliment lights the map
  only once you've asked about it, and then does so for the rest of the rally. Asking neither makes
  nor marks a guess.
- **Starting the same rally afresh brings back its questions.** It starts with nothing asked,
  whether it was finished, given up or left unfinished.

### Coming back later

The browser keeps one unfinished rally, from its first stop until its phrase book is opened. The
title then offers "Carry on with rally N", whatever the address. That opens the stop after the last
finished stage as you left it, with whatever questions were left there, so a stage that was under
way is driven again.

## The fine print

### Keys and thumbs

- **A driving key counts whenever it's down** while the car is being driven, even if it was pressed
  before a pause, during it, or before the stage began. So with the same keys down, a stage takes
  the same time however often you pause. A thumb that stays on a pad counts after a pause too. A
  held key never ends a pause.
- **A key that has been let go never counts,** wherever that happened. Leaving the window pauses and
  forgets the keys. They're also forgotten wherever the browser hides them from the page: in a
  guess's open list, in the browser's own menu, and under the Command key.
- **M also works on the title and in the pause,** unless you're typing in a field. The list of keys
  says whether the sound is on.
- **A tap counts once** on Pause, on Sound or on one of the pause's four buttons, whatever other
  fingers are down.

### The notebook

- **The map stays in view while the notebook scrolls.** It's above the rows on a phone that's
  upright, and beside them on one that's sideways.
- **A compliment has one guess,** wherever it was made. Guesses outlast "Restart this stage", even
  if their rows have to be heard again.
- **"Notebook" in the pause opens it,** in both classes. "Back" or Escape returns to the pause, and
  P to the road, unless that P is part of a warning that you're typing, such as "Jump", in any mix
  of capitals. The car, the ghost, the stopwatch and the calls stand still meanwhile.
- **In the pause, its rows** are the compliments heard on finished stages and on this attempt, in
  the usual order. With none yet, it says so.
- **In the pause, the map ends where the fog begins,** and so do its signs and lit parts, so that a
  pause is no way to read a bend in place of its call. A marker shows where the car is and which way
  it faces. The map is turned as at the stop, and zoomed to the road so far. Pointing at a row
  lights it as at a stop, but nothing can be asked.

### Saving

- **The save** has the class and number, the ghost, the finished stages, the guesses and the
  questions, and never the stage that's under way. It's written at once whenever they change, even
  in a pause, except that nothing is saved on stage 1. A save that can't be read is ignored.
- **If a question can't be saved** while the browser still holds an older save, it's neither
  answered nor spent, since a reload would give it back.
- **A rally that you carry on with** counts for "Your best" like any other. Its ghost is the one
  that you set out against, even if your best has changed since.
- **The classes share the eight bests and the one save,** but nothing of one ever counts for the
  other. A best or a save that was stored without a class is Club's.
- **If the browser has no room for your best,** the rally stays saved after its phrase book too, and
  driving it again asks first.
- **Your bests and the save outlast a killed browser.** So once you've seen the last stop, a kill
  leaves you the best or the rally, unless the drive was too long to keep, or the browser could
  store neither.
- **"Give up the rally" asks first** once the car has crossed stage 1's finish line, and so does
  "Start the rally" while a rally is saved. The question names the rally, and starts on the answer
  that keeps it. Agreeing drops that rally's save, and declining changes nothing.
- **The browser asks before you leave** only during a stage, paused or not, or at a stop if saving
  failed or the copy is out of date. The notebook says so when saving has failed, and the game plays
  on.

### Several copies of the page

A second tab is another copy, and so is a page that the browser's Back button brings back. A copy is
*out of date* while the browser holds a save, of any rally, other than the one that this copy last
wrote or carried on from.

- **A saved stage, guess or question is never lost without your say-so.** A copy that's out of date
  never replaces or drops the save unasked. A yes drops only the save that the question was about,
  and not one that another copy makes while the question is open.
- **A copy that's out of date neither answers nor spends a question.** So however many copies have a
  saved stop open, it allows two questions between them.
- **From its first stop, its notebooks say that it's out of date,** and offer "Carry on with" the
  saved rally. That opens it as the title does, in place of whatever this copy hadn't saved.
- **It can still be played, unsaved,** and its drive counts for "Your best". Giving it up, or
  opening its phrase book, leaves the save alone, even if that's of the same rally.
- **While the browser holds no save, any copy may save.** It does so at its next guess, question or
  stop.

### Limits

- P and M need a keyboard with Latin letters. Escape and the buttons do the same jobs.
- A Masters stop scrolls sideways on a screen under about 350 pixels wide.
- A slow voice can end a call late, after its feature has begun. The cards are never late.
- A key that's held all through opening a guess's list has to be pressed again, since the page can't
  tell whether it was let go there. A browser too old for CSS's `:open` can't tell that a list is
  open, so there a key that's let go in one counts until it's pressed again.
- A browser has no lock on its storage, so of two copies that save within a few milliseconds, the
  later wins. The other is then out of date.
- Once a tab's best has found no room, and a second tab has then stored one, the first tab stores no
  more bests. It says that it couldn't save, and its next rally stays saved.

## What's proved

These rules are proved, for every road and every way of driving. A *feature* is a bend or a hazard.
A *note* says where one starts and ends and what it is, and a *call* is the compliment that's said
for it. A file with no folder is in site/src/rules.

| Rule | Where |
|-|-|
| Within a rally, two calls have the same words exactly when they stand for the same feature, on whichever stage. | code.stet, rally.stet |
| The eight bends follow the rally's pattern, and each other feature has a topic that nothing else uses. In Club, the pattern is always that warmer is tighter. Wherever warmer is tighter, a bend's words end in an exclamation mark exactly when it's tight or a hairpin. | code.stet, stage.stet |
| The notes are true to the road's turn, height and width at every meter. Every bend and hazard has a note, with its real start and end, and a bend is graded by its sharpest meter, unless it tightens. A note says that it tightens exactly when its first 30 meters are no sharper than easy and a later one is a hairpin's. | survey.stet, road.stet |
| The car is only ever in water where the notes have a water splash. | car.stet |
| The calls are those notes in road order, with none skipped, repeated or taken back. Nobody finishes a stage without having had them all. | navigator.stet, run.stet |
| Each call is made at least 55 meters before its feature. It's also more than three seconds ahead, at the speed that the car had a hundredth of a second earlier. | navigator.stet, run.stet |
| No call is early: it waits until its feature is within 55 meters, or within three seconds' driving plus 20 meters. | navigator.stet, run.stet |
| No piece of gravel, water or wall, and no banner, spectator or ghost, is painted further along the road than the stage's fog lets you see, and every feature that near has been called. | site/src/scene/scene.stet, stretch.stet beside it |
| The cards are given just the calls whose features aren't yet behind the car, with the nearest first. So each call is there from at least 55 meters before its feature until that ends. | navigator.stet |
| The voice is handed each new call once, in its own words and in road order, and nothing else. Keeping track of which calls are new, and hushing it only when the sound is off or the driving stops, are only tested. | site/src/sound/voice.stet, site/src/app.stet |
| The car waits for the countdown, and the stopwatch counts every hundredth of a second that's driven from then until the finish line. | run.stet |
| A rally's class and number decide its code and all three roads. The stages come in order, and the next can't start until the car has finished the last. Restarting one keeps its road, the earlier stages, the guesses and the questions. | rally.stet |
| The notebook has just the compliments heard on finished stages and on this attempt, in the order of their topics and then their warmth. | rally.stet |
| A rally starts with nothing asked. The rules allow a question about a new compliment exactly when you're at a Masters stop that has had fewer than two. Asking changes no guess. Guessing and driving on change no question, and guessing changes no stage and no other guess. | rally.stet |
| In Masters, the map is given nothing to light for a compliment that hasn't been asked about. For any other compliment, and in Club, it's given every part of the stage that the compliment was said for, as far as the map goes. That no other part of the road is lit is only tested. | rally.stet |
| During a stage, the map is told to end as far ahead of the car (or of the start line, if the car is behind it) as the fog lets you see, and never past the finish. Every feature that starts before that end has been called, and nothing beyond it is given to be lit. | run.stet, rally.stet |
| The phrase book has each of its class's warnings once, and every compliment that you heard. Each is beside only the warning that it stood for, and your latest guess at it. | rally.stet |
| A drive becomes your best exactly when it took no more than 20 minutes, and that rally has no record or a slower one. Otherwise the old best stays, and counts as the latest record. The latest seven records of other rallies stay as they were. A best from one class is never offered in the other. Adding up a drive's time, finding your best again, and joining the records with those that an earlier version stored, are only tested. | records.stet |
| A rally that's rebuilt from its save has the same class, number, code, guesses and questions. It has just the stages that were over, and never one that was under way, with the same roads, times, walls and calls. If those took no more than 20 minutes, your path through them is kept too, to make a ghost from. So is the path of the ghost that you're chasing. | save.stet |
| The page deletes a save only after you've said yes to a question, or once a rally is over and the browser has taken the records. Which save it deletes, and when it replaces one, are only tested. | site/src/app.stet |

The proofs are about one copy of the page. They go by the road's measurements, and cover what's
handed to the screen and the voice, but not what's then drawn or heard. They count any speed over
100 meters a second as 100.

Two rules that the proofs rely on are checked as the game runs. Whenever a meter of road is made, it
can't have two features, such as a jump in a bend, and the proof about the notes needs that.
Whenever a stage is made, no Club bend may tighten, and the proof about the phrase book needs that.

## What's only tested

- **The roads and the codes.** The road on the ground follows its measurements, is straight where it
  has no note, and doesn't run into itself. Each stage has the bends, hazards and linked pairs that
  its class should, and each pattern has its share of the 9999 Masters rallies. Club's first 100
  rallies keep their roads and codes. Warmer praise really reads as warmer, by one reader's judgment
  of all 40 compliments in code.tests, where a new one has to be judged too.
- **The car and the ghosts.** The tests cover the handling, and the gap to each ghost. The car stays
  between the walls, and never does more than 40 meters a second. Ghosts drive your roads, and each
  class races its own, both the rivals and your best. Over Masters rallies 1 to 50, the rivals
  finish in order, and average no more than a wall a rally. There, a driver with the Baron's skill
  who ignores the calls takes at least 10% longer than the Baron, and longer than the Duchess.
- **The calls and their cards.** The meter of road that the navigator is given is within one of the
  nearest to the car, and a driver who never lifts still has over two seconds from each call to its
  bend. The cards' words, distances, order, places and color classes are read every second through a
  stage on a phone's screen, and the colors themselves are read from style.css. In Masters, the
  colors and the navigator's face go by the words alone.
- **The voice.** It's asked as each call is made, through a stage and into the next, and across a
  pause, a restart and a spell with the sound off. Its pitch goes by the words alone. Calls that
  come close together wait their turn, and on two crowded stages a voice of 16 letters a second ends
  each before its feature. In test/speech.mjs, Chromium's own speech is never asked to cut one off.
- **The keys and thumbs.** The car goes by the keys that are down, through random presses on every
  screen of a stage. M works wherever it's listed, a pause outlasts a key that's still held, and
  each warning can be typed in mixed capitals. The pads work, and a tap counts once among other
  fingers, which are Chromium's emulated ones.
- **The notebook and its map.** The map lights only what it's given, has a sign at each hazard,
  keeps its labels clear of their dots, and stays in view on a laptop and on a phone either way up.
  In the pause, it has its marker and draws no road or sign beyond where it's told to end, and the
  drive goes on exactly as if it had never been opened. The pause, the stops, the cards and the
  phrase book show the same guess. In Masters, the notebook explains all three patterns.
- **Saving.** The tests cover when a rally and a best are saved, when the page asks before losing or
  leaving a rally, and which save a yes drops. A question is saved before it's answered. A save
  reads back, and fits beside eight bests. From the last stop on, the storage that outlasts a kill
  has the best or the rally, even if it's full, and test/killed.mjs finds the best after killing a
  real Chromium. What earlier versions stored still opens, and their bests are offered, raced,
  beaten and pushed out like any others.
- **Several copies.** Their rules are tried with three tabs that act at random, and with Chromium's
  real Back button in test/back.mjs.
- **The rest of what the page shows.** The tests drive a whole rally, and read back its times,
  notebook and phrase book. The title fits a laptop and a phone. The fog thickens until it hides
  everything at the stage's sight, and the road reaches that far. Each bend's sign points its own
  way, and further round for a tighter bend. Each hazard's sign shows that hazard, by one viewer's
  judgment in warning.tests. Only a few pixels of the canvas are checked.

No test hears the engine or a real voice, and none looks for the saved rally after a real kill. Only
simulated drivers have judged the handling. Trees, bushes, boulders and sheep fade by their distance
from the car and not along the road, since they don't mark any feature.

## Working on the code

    stet run --watch                  # serves the page, and follows your edits
    stet prove --thorough             # proves the claims
    stet test --thorough --scripts    # needs Chromium, and takes about a quarter of an hour
    stet release                      # writes the site to site/dist

| In site/src | What it has |
|-|-|
| rules/ | The roads, the code, the navigator and the car, which know nothing of the page |
| scene/ and sound/ | The view through the fog, and the noises and the voice |
| app.stet and views/ | The screens |
| game.stet | The rally that's being played, and the screen that it's on |
| frames.stet | How the game moves on with each frame |
| demonstration.stet | The car that drives itself behind the title |
| keyboard.stet | What each key does |
| controls.stet | The keys and thumbs that are down |
| unfinished.stet | The saved rally, and whether this copy's is saved |
| opponents.stet | The ghosts, and the bests that the browser keeps |
| ask_first.stet | The questions before a rally is lost or left |
| address.stet | How the address names a rally |

A file's tests are beside it, in the .tests file of the same name. helpers.tests has what they
share, and earlier_versions.tests tries the bests and saves that older pages left in a browser. The
scripts in test/ are for what only a real browser shows.

The tables are Stet's extra/data_table, and the pause, its notebook and the questions use its
dialog. Its shortcuts widget handles P, M and Escape. It isn't used for the driving keys, which have
to be held, or for P in the pause's notebook, since it ignores letters that are typed in a guess.
