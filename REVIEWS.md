# Reviews

## 2027-01-09, at a799959

### Bugs, worst first

**1. In a single tab, the browser's Back button brings back an old stop, and a guess there erases a
finished stage without warning.**

- Input: finish stage 1 of Masters rally 1. At the stop, load the game again in the same tab at
  another address, such as `/` from a bookmark, and choose "Carry on with Masters rally 1". Ask two
  questions, guess "Tight left" for "Your dancing is quite charming.", and finish stage 2. At that
  stop, press the browser's Back button. Guess "Jump" for "Your dancing harms nobody.", reload, and
  carry on.
- Right: the stop after stage 2, with both guesses and both compliments that were asked about, or
  else a warning before they're lost. README.md says that "Carry on" opens the notebook after the
  last finished stage, as you left it, and that a stop allows two questions. It warns of "the latest
  save wins" only for two tabs, and this player never had more than one.
- Seen: Back shows "Stage 1 of 3 complete" with "2 questions left". After the guess and the reload,
  it's still that stop. Stage 2 (3:33.67), the first guess and both questions are gone for good, and
  nothing asked or warned at any point.

**2. Typing "Water Splash" with a capital S in the pause's notebook ends the pause.** This one
is small.

- Input: in Club rally 1, pause on stage 2, open the notebook, and put the focus on a guess. Type
  `Water Splash` without stopping, using Shift for the W and the S.
- Right: the guess is "Water splash", and the notebook stays open, as it does for `Water splash`.
  README.md says that P doesn't go to the road when it's part of a warning that you're typing.
- Seen: at the "p", the notebook and the pause close, and the game goes on.

### For the owner to decide

README.md names each of these gaps, and each can hurt a player.

- **Should a guess in a tab that's behind replace a save that's further on?** Pause tab A on stage 2
  of Club rally 1. In tab B, carry on with that rally, finish stage 2, and make a guess. Then guess
  in A's notebook. The save loses stage 2 and B's guess. B shows no notice and reloads without
  asking, to the stop after stage 1. README.md allows this, but the ticket says that a guess in the
  pause never changes a finished stage, and that a compliment has one guess.
- **Should a second tab get two more questions?** With Masters rally 1's first stop open in two
  tabs, four questions were answered. The save then had only the second tab's two, so the first
  tab's answers wouldn't outlast a reload.
- **Is a slow voice good enough in Masters?** In a model of a voice of 13 letters a second, at the
  Baron's pace, 61 of 24,000 calls ended after their feature began, by up to half a second. They
  were in 49 of 500 rallies. At 16 letters a second, none was late in any rally.

### Tried, and found sound

The page was the built one, in Chromium, with its frames sped up for the driving.

- A whole rally in each class, with the Duchess's times of the ticket's case 8.
- The pause's notebook in the countdown, mid-stage, after a stall and past the finish line. Escape
  and P from it, from an open list of warnings and from the question about giving up. Pictures of it
  on a laptop, and on a phone either way up.
- Double clicks on "Back" and "Open the phrase book", where the second lands on the next screen.
- Full storage for a question and for a guess, saves that are cut short or invalid, odd rally
  numbers, and Back to an old title screen.
- All 9999 Masters rallies, through the rules alone. Each rival finishes, they come in order, and
  every call is at least 2.6 seconds before its feature.
- The labels on 100 maps. None is cut off, though "Finish" overlaps a sign on stage 3 of Club
  rally 17.

No real voice, real phone or other browser was tried.
