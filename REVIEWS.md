# Reviews

## 2027-01-08, at 4505f35

I found two small bugs, both in a phone's layout. I found no wrong puzzle, count, order, hint or win. The page was built with `stet build` and tried in Chromium, with emulated phones. No real phone or screen reader was tried.

### Bugs

1. **On a phone that's held sideways, the board doesn't stay in sight.**
   - Input: open `?puzzle=mist-13` at 844 by 390, with a touch screen.
   - Right: the whole board is in sight. README.md says "On a phone, the whole board stays in sight", and so does the ticket. Neither says that the phone has to be upright, though the ticket's case is at 390 by 700.
   - Seen: the board runs from 90 to 408 pixels down, so the avenues' south counts are below the window, as is most of the keypad. At 667 by 375 the board shows, but the keypad's numbers start at 391, and the page has to be scrolled to mark anything.
2. **On an upright phone, taking a sign down can shrink the street view until its numbers can't be read.**
   - Input: at 390 by 700, open `?puzzle=mist-102`, tap Dogwood & 2nd, "Take it down" and "Street". At 375 by 667, `mist-13-d2` does the same.
   - Right: the street view stays as it is with the sign up, 241 pixels wide, as it does for `mist-13-d2` at 390 by 700. That's the ticket's own phone, and a player needs this view to try an order or drag the fog.
   - Seen: the "How to play" button drops to a row of its own, and the board jumps down 46 pixels. The street view is 145 pixels wide, and 112 in a trial, where its heights and "3 of 3" are in type of about 4 pixels. The button drops with no sign down too, for `mist-13` at 360 by 640 and `soup-9999` at 375 by 667. The widths depend on the device's fonts.

### For the owner to decide

- **A second press on "Put the sign back" restarts the ordinary puzzle,** since Restart takes its place and doesn't ask. In haze-1, mark Alder & 1st, take down Dogwood & 1st, and press "Put the sign back" twice, 0.7 seconds apart: the mark is gone. Undo brings it back, but not after a reload, or once the sign has come down again. A quick double click is ignored, but leaves the focus on Restart. Likewise, a second press on "Take it down" marks the lot 4.
- **Many signs can't come down,** which is README.md's open question. Its figures are right. But not all of those signs are needed for there to be one answer: of the 11,565 that stay up in Haze, 1,803 leave just one, such as Birch & 4th in haze-18. The page's deduction can't reach that answer within 12 orders.
- These losses are among README.md's limits, and I saw each of them:
  - **Damaged storage blanks every puzzle, and the player isn't told.** With three characters cut from the saved text, haze-1 opened blank with no notice. The text was set aside, but the page has no way to get it back.
  - **A killed browser loses the latest marks.** It lost two marks from its last 8 seconds, and in another try four from its last 16.
  - **Two tabs that save at once lose a mark, even on different puzzles.** With haze-1 in one and haze-1-d1 in the other, one was lost in 17 of 20 tries. It took a script to press both keys together.
- One limit didn't show. README.md says that a tab from before the worksheet drops all crossings when it saves. Mine kept them, and saved nothing, saying "Your changes couldn't be saved on this device."

### What I tried

- **Puzzles.** I ran the rules on all of Haze, Mist and Murk, and the first 2,000 of Pea soup. Hints finished each within its level's limit, and finished all 30,288 with a sign down within 12 orders. The slowest to make, soup-787, opens in about 5 seconds.
- **One answer.** A search of my own found just one for all of Haze and the first 1,000 of Mist, with and without each sign that comes down, and for 500 of Murk and 60 of Pea soup.
- **Play.** I made 1,560 random steps in two tabs, at every level, and compared the page with a model of my own after each. They covered marks, pencil, crossings, trials, "Mark these", hints, Undo, Redo, Restart, wins, reloads, and signs going down and back. Nothing differed.
- **The rest.** Odd addresses, keys while a puzzle loads or the help is open, 25 quick presses of Next in Pea soup, a frozen tab, Back from another page, dragging each bank of a 6×6 by mouse and by touch, and windows from 320 to 1280 wide.
- **What's called proved.** That a save holds all of a game's crossings isn't proved. In a copy that left the avenues' crossings out of each save, all 172 claims were still proved, and only tests failed. README.md now says so.

## 2027-01-08, a second review, at 3af857e

I looked where the review above didn't, and found two small bugs, both under a device's accessibility settings. I found no wrong puzzle, hint or win. The code hasn't changed since that review, so its two bugs are still open. The page was built with `stet release` and tried in Chromium, with emulated devices and settings. No real phone or screen reader was tried.

### Bugs

1. **Under a light high-contrast theme, the street view's numbers can't be read.**
   - Input: with `forced-colors: active` and a light scheme, open `?puzzle=haze-1`, mark Birch & 1st as 4, and click Birch's fog gauge.
   - Right: the street view's heights, its "1 of 1" and "2 of 3", and the selected street's name can be read, as they can under a dark high-contrast theme. SPEC.md says that selecting a street shows its view, and this setting is for people who need more contrast.
   - Seen: all of those but the sign's 2 are nearly white on white, and so is the outline of the selected gauge. In a trial, the chosen order's depths are nearly black on dark blue. The board's marks and counts can still be read.
2. **With reduced motion, the board stays blank after the browser's graphics restart.**
   - Input: with `prefers-reduced-motion: reduce`, open `?puzzle=haze-1`, and restart the GPU process, as a driver's reset would. I used DevTools' `Browser.crashGpuProcess`.
   - Right: both pictures come back by themselves, as they do without that setting.
   - Seen: the board and the street view were still empty 20 seconds later, in both of two tries, though the browser had restored both canvases. Clicking where a lot had been brought them back.

### For the owner to decide

- **One lot can have the focus while a number marks another.** In haze-1, mark Alder & 1st as 1. Press the mouse on Cedar & 3rd, let it go just over the line in Cedar & 2nd, and type 4. Cedar & 3rd has the focus ring, and Alder & 1st becomes 4. Moving the focus to a lot by script does the same, so a screen reader that moves the focus without a click may too. The help does say that a number marks the selected lot, and Undo takes it back.
- **If the request for the worker's script stalls, no puzzle opens.** haze-5 still said "The fog is rolling in…" after 60 seconds. When that request fails outright, the page makes the puzzle itself.

### What I tried

- **The rest of Pea soup.** Hints finished Nos. 2,001 to 9,999 within 12 orders. The slowest, soup-7733, opens in about 6 seconds. At 24 addresses, six of each level, the page has the same counts and signs' places as the rules have when they're built natively.
- **Storage.** When it's full or blocked, the page says that it couldn't save, and play goes on. Once there was room again, the next step saved all of the marks. A save from before the worksheet opens, and so does one with impossible marks and crossings. With 5,000 solved puzzles saved, a mark takes about 0.15 seconds.
- **Pointers.** I made 2,000 random taps, clicks, drags, resizes and steps Back, of which 108 were drags with a key or a resize in the middle. After each, the board's marks were the saved ones, a phone had one panel in front, and there was no error.
- **Keys.** Tab's order, Escape in the help during a trial, keys after the focused button turns off, Caps Lock, the number pad, and digits that need Shift.
- **Windows.** Tablets both ways up, screens up to 3440 wide, a default font of 24 pixels, and long hints and lists of depths on a phone.
- **A long visit.** Two idle minutes, opening the help 40 times and going through 150 puzzles took the page's heap from 6 MB to 8.
