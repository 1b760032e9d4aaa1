# Reviews

## 2027-01-09, of b21f4db

### Bug: after a crash, reopening two matches at once loses the last minute's work and stars

**Input,** in a real Chromium with a new profile:
1. Solve Warm-up 1. Open `?match=undercard-1`, and give Carmen Puma.
2. Wait 3 seconds, and kill the browser with SIGKILL, as test/killed_browser.py does.
3. Start it again on that profile. Open `?match=undercard-1` and `?match=title_night-3` in two tabs, without waiting for the first to load, as restoring a browser's tabs may do.

**The right answer** is that Carmen is Puma, and Warm-up has its star. README.md says that work is kept "even through a crash", and the ticket on trials says the same of an open trial.

**What it did:** Carmen has no move, and the star is gone. The page says nothing, and neither comes back when the browser is next started. An open trial is lost in the same way.

It depends on timing. Work was lost in 7 of 10 runs with two tabs, and in 15 of 16 with a third on `?match=main_event-1`. Marks that were 40 seconds old at the kill were lost, and those that were 75 seconds old weren't. Nothing was lost with one tab, with tabs opened a second apart, with both on one match, or after a clean exit. A script opened the tabs, since headless Chromium wouldn't restore its own.

### For the owner to decide

- **One bad value in the save hides every star and all work, without a word.** I changed one `"bits":31` to 32, in one match. README.md says so, and the owner has chosen it before.
- **Check's count can be off the screen** on an upright tablet (768 by 1024, 820 by 1100) or a phone on its side (844 by 390). Pressing C there doesn't scroll to it, so it seems to do nothing.
- **Just after a crash, the address without `?match=` can open Warm-up 1,** and not the match that was being played. The work is still there under its level.

### What else I tried, and found no bug in

All of it was on the built site, in Chromium, with mouse, key and touch events.
- 2,800 random steps over the four levels, against a model of my own for marks, trials, Undo, Redo, reloads, Check's count and who wears a name. Hints then finished each scribbled sheet, and I read a sample of their wording.
- Two tabs on one match, with one of them frozen or brought back by Back.
- Check at 49 phone sizes from 360 by 640 to 639 by 1100, and whether a hint's names hide its results through three Title nights.
- Double presses on Hint, Check and the trial's buttons, and odd addresses.
- A save of 2,000 matches, where a press takes 75 ms, and 150 Title nights in a row, of which the slowest opens in 0.4 s.
- A tab of the build from before trials, which README.md says drops open trials when it saves. Here it said "Your changes couldn't be saved on this device", and the trial was kept.

### What's called proved

One sentence said more than its claims: that nothing written in a trial brings back what the firm sheet rules out. They leave out a write that solves the ring. In a copy, I made `Work.write` take any solved sheet, even over a firm mistake, and work.stet was still proved, and work.tests and trial_buttons.tests still passed. By my reading, the committed code keeps the rule. README.md now names the gap.

## 2027-01-09, again, of ae23fd2

The code is the same as in the review above, so its bug is still open. This one looked elsewhere.

### Bug: a tab that's opening erases the mark, or the star, just made in another

**Input,** in a real Chromium with a new profile, and with no crash:
1. Open `?match=undercard-1`. Give Marta Puma, and pick Carmen.
2. Open `?match=title_night-3` in a background tab, as a friend's link or a restored tab might be.
3. About 0.2 seconds later, while that loads, press 2 in the first tab. Carmen becomes Puma.

**The right answer** is that she stays Puma, and Undo still works. README.md says that work on each match is kept, that keeping one match leaves the others' work alone and never takes a star away, and that Undo lasts until another tab writes on this match. Nobody wrote anything in the second tab, which is on another match.

**What it did:** a moment later Carmen has no move, and Undo and Redo are both disabled. The page says nothing, and a reload doesn't bring her move back.
- If the press solves the ring, the page says "Solved!" and gives the star. Then it takes the star away, and says "1 wrestler to go." I saw that on Warm-up 2, with Title night 7783 opening.
- If the press is the match's first mark, it stays on the screen, and is gone after a reload.

It depends on timing, and only what's pressed during the load is lost. On an idle machine, Title night 3 took the mark in all 6 runs from 80 to 280 ms, and in none of 4 outside that. Title night 7783 took it in all 7 from 50 to 350 ms. With that tab's processor slowed four times, it took a first mark in all 7 from 0.2 to 2.2 seconds. A Warm-up took nothing in 7 runs. A script opened the tab and timed the press.

### For the owner to decide

- **One Undo too many loses a replay.** Solve Warm-up 1, start over, write two marks, and press Undo three times. The ring is solved again, Redo is disabled, and nothing brings the replay's marks back.
- **A screen reader can't tell a known result from one that follows from the player's marks.** Both are read alike, as in "Carmen draws with Marta". Nor is it told who a wrestler's neighbors are, until their bout has a result.
- **With larger text, a phone's hint has room for one line.** At 360 by 740, with the browser's font at 20 pixels, its box is 27 pixels high, and the icons from Undo to Start over overlap.

### What else I tried, and found no bug in

All of it was on the built site, in Chromium, with no real phone or screen reader.
- All 39,996 matches, read from the drawing and solved by a solver of my own. Each has one answer, and its level's numbers of clues. The slowest opened in 0.9 s.
- Every sentence of 8,215 hints' reasons in 440 matches, half of them begun with true crosses at random, against all 24 fair charts. Also the names that those hints show, and each solved ring's hats and champions.
- The gap that README.md names in the trial's proofs: finishing the ring over a firm wrong cross, move or arrow. Each is refused.
- Storage that's blocked, or full and then freed. The page warns, play goes on, and the work is saved once there's room.
- Crashes other than the one above: of one tab, with two tabs in play, after Start over, and followed at once by a second kill, a quit, a reload or a press.
- Back and the shortcut keys under a dialog, 300 quick presses of Next match, the limit of 1,000 Undos, Caps Lock, the number pad, forced colors, and a four-digit match on a phone 320 pixels wide.
