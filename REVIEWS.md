# Reviews

## 2027-01-09, at a799959

### Bugs, worst first

**1. In a single tab, the browser's Back button brings back an old stop, and a guess there erases a
finished stage without warning.**

- Input: finish stage 1 of Masters rally 1. At the stop, load the game again in the same tab at
  another address, such as `/` from a bookmark, and choose "Carry on with Masters rally 1". Ask two
  questions, guess "Tight left" for "Your dancing is quite charming.", and finish stage 2. At that
  stop, press the browser's Back button. Guess "Jump" for "Your dancing harms nobody.", reload, and
  carry on.
- Right: the stop after stage 2, with both guesses and both compliments that were asked about, or
  else a warning before they're lost. README.md says that "Carry on" opens the notebook after the
  last finished stage, as you left it, and that a stop allows two questions. It warns of "the latest
  save wins" only for two tabs, and this player never had more than one.
- Seen: Back shows "Stage 1 of 3 complete" with "2 questions left". After the guess and the reload,
  it's still that stop. Stage 2 (3:33.67), the first guess and both questions are gone for good, and
  nothing asked or warned at any point.

**2. Typing "Water Splash" with a capital S in the pause's notebook ends the pause.** This one
is small.

- Input: in Club rally 1, pause on stage 2, open the notebook, and put the focus on a guess. Type
  `Water Splash` without stopping, using Shift for the W and the S.
- Right: the guess is "Water splash", and the notebook stays open, as it does for `Water splash`.
  README.md says that P doesn't go to the road when it's part of a warning that you're typing.
- Seen: at the "p", the notebook and the pause close, and the game goes on.

### For the owner to decide

README.md names each of these gaps, and each can hurt a player.

- **Should a guess in a tab that's behind replace a save that's further on?** Pause tab A on stage 2
  of Club rally 1. In tab B, carry on with that rally, finish stage 2, and make a guess. Then guess
  in A's notebook. The save loses stage 2 and B's guess. B shows no notice and reloads without
  asking, to the stop after stage 1. README.md allows this, but the ticket says that a guess in the
  pause never changes a finished stage, and that a compliment has one guess.
- **Should a second tab get two more questions?** With Masters rally 1's first stop open in two
  tabs, four questions were answered. The save then had only the second tab's two, so the first
  tab's answers wouldn't outlast a reload.
- **Is a slow voice good enough in Masters?** In a model of a voice of 13 letters a second, at the
  Baron's pace, 61 of 24,000 calls ended after their feature began, by up to half a second. They
  were in 49 of 500 rallies. At 16 letters a second, none was late in any rally.

### Tried, and found sound

The page was the built one, in Chromium, with its frames sped up for the driving.

- A whole rally in each class, with the Duchess's times of the ticket's case 8.
- The pause's notebook in the countdown, mid-stage, after a stall and past the finish line. Escape
  and P from it, from an open list of warnings and from the question about giving up. Pictures of it
  on a laptop, and on a phone either way up.
- Double clicks on "Back" and "Open the phrase book", where the second lands on the next screen.
- Full storage for a question and for a guess, saves that are cut short or invalid, odd rally
  numbers, and Back to an old title screen.
- All 9999 Masters rallies, through the rules alone. Each rival finishes, they come in order, and
  every call is at least 2.6 seconds before its feature.
- The labels on 100 maps. None is cut off, though "Finish" overlaps a sign on stage 3 of Club
  rally 17.

No real voice, real phone or other browser was tried.

## 2027-01-09, a second review, at 40dc981

This one looked where the first didn't. The code is the same, so the findings above still stand.

### Bugs, worst first

**1. If the browser is killed soon after the phrase book is opened, the whole drive is lost: there's
no best, and nothing to carry on with.**

- Input: in a fresh profile, drive Club rally 1 by holding ↑, which takes 8:14.63. At the last stop,
  choose "Open the phrase book" at once. It offers "Race your best". Two seconds later, kill the
  browser's processes with SIGKILL, as a phone may. Start it again, and open `?rally=1`.
- Right: the title offers "Your best", 8:14.63, or else still offers to carry on with the rally.
  README.md says that the browser keeps your best for the last eight rallies that you finished, and
  that a save outlasts a killed browser.
- Seen: the title offers neither, and nothing warned of it.
- Guesses can make the danger last longer. With the frames sped up, each stage lasting 90 seconds by
  the clock, and four guesses three seconds apart at each stop, the drive was lost to a kill 10
  seconds after the phrase book opened, and to one after 40. With no guesses, it outlasted a kill
  after 15. At real speed and the slower pace above, with those guesses, it outlasted one after 30.
- It wasn't lost when the browser was closed properly, or killed at the last stop.

**2. On a touch screen, the Pause and Sound buttons do nothing while a thumb is on a pad.** This one
is small, and was seen with Chromium's emulated touches.

- Input: at 390 by 800, start Club rally 1. Keep one thumb on "Go", and tap Pause with the other.
  Then tap Sound in the same way.
- Right: the game pauses, and the sound goes off, as P and M do while ↑ is held. A thumb is on a pad
  for nearly all of a stage, and a phone has no other way to the pause's notebook.
- Seen: both taps are ignored, and the car drives on. Pause works once every other finger is lifted.

### For the owner to decide

- **Should a key that's down when P ends the pause count?** Pause at speed, hold ↑, and press P. The
  car coasted from 52 to 38 km/h in two seconds, with ↑ still down. So a player who pauses to pencil
  in a guess can't have the keys ready for going on. That a pause lets go of the keys is tested, but
  README.md doesn't mention it.
- **Should P and M work on a keyboard that has no Latin letters?** With a Russian layout, they do
  nothing, though W, A, S and D go by their places. Escape and the buttons do the same jobs.
- **Do the narrowest phones matter?** The second Masters stop needs 350 pixels, so it scrolls
  sideways at 320 and 344. It fits from 360.

### Tried, and found sound

The page was the released one, in Chromium, with its frames sped up except for bug 1.

- All 9999 Club rallies, through the rules alone. The rivals finish every stage in order, each call
  is at least 2.6 seconds ahead, and a voice of 16 letters a second is never late.
- 9990 stages of wild driving, in both classes. No car got stuck, left the walls or passed 40 meters
  a second.
- Nine whole rallies of random keys on the page, opening the pause's notebook over 900 times. Nothing
  panicked or moved during a pause, and the ninth record pushed out only the first.
- A stage at about the Baron's pace gave the same time on the page as in the rules, at seven sizes.
  Three cards with guesses leave the car and the pads clear on small phones, either way up.
- A killed browser keeps a question spent, and a rally given up.
- A whole rally with site data blocked, and room for the save but not the record. Both give a notice.
- Where a second tap would land after the buttons of the title, the pause and their questions, at ten
  sizes. It never spends a question or loses a stage.
- Two thumbs on the pads, Caps Lock, M from the title's controls, editing the rally number, declining
  to leave a stage, dark mode, and serving the site from a subfolder.

No real voice, real phone or other browser was tried.
