# Reviews

## 2027-01-09, after Go easier (0e97582)

One small bug, between tabs. None was found in the brief's three rules, or in the rules for going easier.

### The bug: looking at a second tab throws away what the first had typed ahead

**Input.** With nothing saved, open `?trick=matinee-12` in tabs A and B of one window. In A, press Mute, and type ahead ← S ↓ ↑ T ← S ↓ ↑ T, which is the whole trick twice. Switch to B before the first try's last move, and only watch.

**The right answer** is "Trained in 2 tries!" with 7 fish, in both tabs. README says that you can type the next try ahead after Ta-da, and that another tab finishes a try "if its own tab is closed". A was never closed, and nothing was pressed in B.

**What it did.** The first try is finished, and the second is never played, even on going back to A. The notebook has only "Try 1 · wanted 1 · the whole trick!", there are 4 fish, and nothing says that moves were dropped. That happened in four runs of four, in Chromium in real time. A waiting request is lost too: ← S ↓ ↑ T E leaves the flag at 2, where it should be 1.

The same keys win if you stay in A, if you switch to a tab with another trick, or if the sound is on. No finished try is lost.

### For the owner to decide

Each of these was seen. README or a closing note already names the gap, so none is counted as a bug.

1. **A rollback rewrites the lessons in which you asked.** In gala-1, do Header, Spin, Step right, Step left, Bow, Ta-da three times, ask twice, and do Header, Spin, Step right, Ta-da. Serve the build from before Go easier, make one move in any trick, and serve this build again. "Try 4 · wanted 2 · 2 barks" has become "Try 4 · wanted 4 · silence", and 14 fish are 12. README doesn't warn of it. An old tab that's merely left open through a deploy did no such harm: it couldn't save, and said so.
2. **One move on a slate can erase the oldest lesson.** With twelve played, open a thirteenth trick, write one move on its slate and remove it. The oldest lesson is gone without warning, and only eleven played ones are left.
3. **A fresh tab replaces a lesson that only an open tab still has.** Make two tries in gala-1 and leave it open, and then play twelve other tricks. Open gala-1 in a new tab and make one move. The first tab's notebook empties.
4. **After a failed save, any other tab's save blocks this one, even in another trick.** With storage full, make two tries. Free the space, make a move in another trick's tab, and then make another try in the first. It still says that it couldn't save, and the reload that cures this loses all three.
5. **Unreadable saved text loses every lesson without a notice.** Cut the last few characters off `lessons` in local storage, and reload. The lesson opens as new.
6. **Go easier can ignore a press without saying why.** It does so in the middle of a try, which is README's open question. It also does after Ta-da if the flag still says one: in matinee-12, typing → S ↓ T E quickly ends with the flag at 2.
7. **Keys are dropped while a try ends by itself,** as the owner has already settled. In matinee-12, typing the trick twice at 500 ms a key, with no Ta-da, gives a second try of just Bow, Header.

### What was tried

All of it was on the built site in Chromium. No other browser or screen reader was tried, and nobody listened to it.

- 180 random lessons at all three levels, sped up, against a separate model written from README. Their 3,300 steps mixed tries, requests, Repeat, hunches, Perform and reloads, in one tab or two. The flag, barks, fish, notebook, slate's marks, flourishes and superstitions always agreed.
- Enter and Space held on Go easier, Caps Lock, Ctrl and Alt, and keys under each dialog.
- Fourteen odd addresses, the site in a subfolder, and saved counts of requests that are negative, huge or missing.
- A slate edit in one trick, timed at a Ta-da in another, twenty times. No Ta-da was lost.
- Screens from 320 to 1,280 wide, with the slate open and closed, and at the ending.
- Long lessons. One of 200 tries loads in 0.7 s, and one of 2,000 in 4.8 s.

## 2027-01-09, a second look at the same code (7eb5906)

Two more bugs. Neither is in the brief's three rules. The bug above is still there, since no code has changed.

### Bug 1: playing one trick undoes a finished try in another, and drops what was typed ahead

**Input.** With nothing saved, open `?trick=matinee-12` in tab A, `?trick=gala-1` in tab B, and some other page in tab C, all in one window. In A, press Mute and type ahead ↓ T ↓ T ↓ T ↓ T. Switch to B, and within a second start typing ↓ T ↓ T ↓ T. Switch to C for fifteen seconds, and then come back.

**The right answer** is four tries in A and three in B. README says that a move is saved as it's made and a Ta-da once it's over, and that you can type ahead after Ta-da. It allows one of two moves made at the same instant to be lost, but it says that of tabs with the same trick. These share no lesson, and no two keys were pressed together.

**What it did.** B's first try went into its notebook, and was then taken out again. B was left with an empty notebook and an open try of one Bow, even after a reload. Its other two tries were never played, and nothing said so. That happened in seven runs of eight, in Chromium in real time. In the eighth, B kept one try of its three.

- It can cost a win. With S ← ↓ ↑ T twice in A, and ↑ S → ← ↓ T in B, five runs of ten went wrong. In two, A's winning try was never played, and in three, B's try stopped after two moves.
- It's rarer without Mute, or in view. With six Bows and a Ta-da in each of gala-1 and gala-2, it happened in one run of three with the sound on, and in one of twenty with two windows showing and no tab C.
- Nothing was lost in seven runs that stayed in B, or in four with nothing typed in B.

### Bug 2: on a phone, Watch again and Learn another trick leave the picture off the screen

**Input.** On a touch screen of 390 by 760, in matinee-12, do Step right, Spin, Step left, Bow, Header, Ta-da twice. Swipe down the page to the ending's buttons, and tap Watch again. Then tap Learn another trick, and Matinee.

**The right answer** is that you see the curtain call that you asked to watch, and then the new lesson's pool and flag.

**What it did.** The page stays scrolled to where the buttons were. The curtain call plays wholly above the screen, so Watch again seems to do nothing but make sounds. The new lesson opens with the seal, her flag, the line and the try all out of view. At 360 by 640 the move buttons are out of view too, and the screen has only How to play. It's the same at 844 by 390. Scrolling up cures it, and nothing is lost.

### For the owner to decide

Each of these was seen, and could fairly be left as it is.

1. **A double click or double tap on Perform also finishes the try,** because Ta-da has taken its place by the second one. A single one leaves the try open, as README says.
2. **On a phone, Repeat can play out of view.** At 390 by 760, with six tries in the notebook, repeating the first shows neither the picture nor the try.
3. **At 640 by 360, the picture is taller than the screen,** and the move buttons start 266 pixels below the screen's foot. So you can't watch her as you press them. At 667 by 375 they're side by side.
4. **In forced colors, as with Windows' high contrast, a hunch's mark points at nothing.** "She'd have barked here" is shown, but no move is picked out. The chart's key loses its colors too.
5. **With the slate open, "You asked nicely" isn't shown.** The line under the picture is hidden then, which README doesn't say. The flag does come down.

### What was tried

All of it was on the built site in headless Chromium, with phones emulated. No other browser or screen reader was tried, and nobody listened to it. Apart from the above, nothing went wrong but the top bar, which runs off a screen 700 wide when the browser's text is set to 24 pixels.

- 1,020 random clicks, taps and keys in three windows, sped up, without waiting for moves to end. They took in New trick, Back, Forward, reloads, giving up and the slate. No saved try changed, no try stuck, and each window agreed with a fresh one in all 153 checks.
- Storage that's blocked outright, and storage that fills and is then freed. The page said that it couldn't save, and played on.
- Quitting the browser, and killing it three seconds after the eighteenth try. Every try came back.
- Eleven addresses, with bad escapes, fragments, index.html and oddly named folders, each followed by New trick and Back.
- Double clicks and taps, Enter held on Give up, New trick and a move, and keys after dismissing a notice.
- Dark mode, forced colors, large text, and phones on their side.
- Each caption and lit tile of a curtain call with flourishes.
