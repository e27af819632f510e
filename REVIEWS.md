# Reviews

## 2027-01-09, after Go easier (0e97582)

One small bug, between tabs. None was found in the brief's three rules, or in the rules for going easier.

### The bug: looking at a second tab throws away what the first had typed ahead

**Input.** With nothing saved, open `?trick=matinee-12` in tabs A and B of one window. In A, press Mute, and type ahead ← S ↓ ↑ T ← S ↓ ↑ T, which is the whole trick twice. Switch to B before the first try's last move, and only watch.

**The right answer** is "Trained in 2 tries!" with 7 fish, in both tabs. README says that you can type the next try ahead after Ta-da, and that another tab finishes a try "if its own tab is closed". A was never closed, and nothing was pressed in B.

**What it did.** The first try is finished, and the second is never played, even on going back to A. The notebook has only "Try 1 · wanted 1 · the whole trick!", there are 4 fish, and nothing says that moves were dropped. That happened in four runs of four, in Chromium in real time. A waiting request is lost too: ← S ↓ ↑ T E leaves the flag at 2, where it should be 1.

The same keys win if you stay in A, if you switch to a tab with another trick, or if the sound is on. No finished try is lost.

### For the owner to decide

Each of these was seen. README or a closing note already names the gap, so none is counted as a bug.

1. **A rollback rewrites the lessons in which you asked.** In gala-1, do Header, Spin, Step right, Step left, Bow, Ta-da three times, ask twice, and do Header, Spin, Step right, Ta-da. Serve the build from before Go easier, make one move in any trick, and serve this build again. "Try 4 · wanted 2 · 2 barks" has become "Try 4 · wanted 4 · silence", and 14 fish are 12. README doesn't warn of it. An old tab that's merely left open through a deploy did no such harm: it couldn't save, and said so.
2. **One move on a slate can erase the oldest lesson.** With twelve played, open a thirteenth trick, write one move on its slate and remove it. The oldest lesson is gone without warning, and only eleven played ones are left.
3. **A fresh tab replaces a lesson that only an open tab still has.** Make two tries in gala-1 and leave it open, and then play twelve other tricks. Open gala-1 in a new tab and make one move. The first tab's notebook empties.
4. **After a failed save, any other tab's save blocks this one, even in another trick.** With storage full, make two tries. Free the space, make a move in another trick's tab, and then make another try in the first. It still says that it couldn't save, and the reload that cures this loses all three.
5. **Unreadable saved text loses every lesson without a notice.** Cut the last few characters off `lessons` in local storage, and reload. The lesson opens as new.
6. **Go easier can ignore a press without saying why.** It does so in the middle of a try, which is README's open question. It also does after Ta-da if the flag still says one: in matinee-12, typing → S ↓ T E quickly ends with the flag at 2.
7. **Keys are dropped while a try ends by itself,** as the owner has already settled. In matinee-12, typing the trick twice at 500 ms a key, with no Ta-da, gives a second try of just Bow, Header.

### What was tried

All of it was on the built site in Chromium. No other browser or screen reader was tried, and nobody listened to it.

- 180 random lessons at all three levels, sped up, against a separate model written from README. Their 3,300 steps mixed tries, requests, Repeat, hunches, Perform and reloads, in one tab or two. The flag, barks, fish, notebook, slate's marks, flourishes and superstitions always agreed.
- Enter and Space held on Go easier, Caps Lock, Ctrl and Alt, and keys under each dialog.
- Fourteen odd addresses, the site in a subfolder, and saved counts of requests that are negative, huge or missing.
- A slate edit in one trick, timed at a Ta-da in another, twenty times. No Ta-da was lost.
- Screens from 320 to 1,280 wide, with the slate open and closed, and at the ending.
- Long lessons. One of 200 tries loads in 0.7 s, and one of 2,000 in 4.8 s.
