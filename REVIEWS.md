# Reviews

## 2027-01-09, of b21f4db

### Bug: after a crash, reopening two matches at once loses the last minute's work and stars

**Input,** in a real Chromium with a new profile:
1. Solve Warm-up 1. Open `?match=undercard-1`, and give Carmen Puma.
2. Wait 3 seconds, and kill the browser with SIGKILL, as test/killed_browser.py does.
3. Start it again on that profile. Open `?match=undercard-1` and `?match=title_night-3` in two tabs, without waiting for the first to load, as restoring a browser's tabs may do.

**The right answer** is that Carmen is Puma, and Warm-up has its star. README.md says that work is kept "even through a crash", and the ticket on trials says the same of an open trial.

**What it did:** Carmen has no move, and the star is gone. The page says nothing, and neither comes back when the browser is next started. An open trial is lost in the same way.

It depends on timing. Work was lost in 7 of 10 runs with two tabs, and in 15 of 16 with a third on `?match=main_event-1`. Marks that were 40 seconds old at the kill were lost, and those that were 75 seconds old weren't. Nothing was lost with one tab, with tabs opened a second apart, with both on one match, or after a clean exit. A script opened the tabs, since headless Chromium wouldn't restore its own.

### For the owner to decide

- **One bad value in the save hides every star and all work, without a word.** I changed one `"bits":31` to 32, in one match. README.md says so, and the owner has chosen it before.
- **Check's count can be off the screen** on an upright tablet (768 by 1024, 820 by 1100) or a phone on its side (844 by 390). Pressing C there doesn't scroll to it, so it seems to do nothing.
- **Just after a crash, the address without `?match=` can open Warm-up 1,** and not the match that was being played. The work is still there under its level.

### What else I tried, and found no bug in

All of it was on the built site, in Chromium, with mouse, key and touch events.
- 2,800 random steps over the four levels, against a model of my own for marks, trials, Undo, Redo, reloads, Check's count and who wears a name. Hints then finished each scribbled sheet, and I read a sample of their wording.
- Two tabs on one match, with one of them frozen or brought back by Back.
- Check at 49 phone sizes from 360 by 640 to 639 by 1100, and whether a hint's names hide its results through three Title nights.
- Double presses on Hint, Check and the trial's buttons, and odd addresses.
- A save of 2,000 matches, where a press takes 75 ms, and 150 Title nights in a row, of which the slowest opens in 0.4 s.
- A tab of the build from before trials, which README.md says drops open trials when it saves. Here it said "Your changes couldn't be saved on this device", and the trial was kept.

### What's called proved

One sentence said more than its claims: that nothing written in a trial brings back what the firm sheet rules out. They leave out a write that solves the ring. In a copy, I made `Work.write` take any solved sheet, even over a firm mistake, and work.stet was still proved, and work.tests and trial_buttons.tests still passed. By my reading, the committed code keeps the rule. README.md now names the gap.
