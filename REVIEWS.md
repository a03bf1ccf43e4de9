# Reviews

## 2027-01-09, of da7b8b6

I found one small bug, in selecting. I found none in his answers, the spacing, the notebook's
reasoning, the count or saving.

### Bug: after a long selection, the next drag selects letters from the wrong row

- **Input.** In a window of 1920 by 1080, open `?stone=7` with no notes. Drag from the first letter
  to the last. Then press on the middle of the K that begins row 3, and drag straight across to the
  R of KADUR (letters 37 to 41).
- **Right answer.** KADUR, since those are the letters that were dragged across (README.md, "How to
  play"). The same drag gives KADUR when nothing was selected before.
- **What it did.** The stone jumped down 37 pixels at the press, over half a row, and
  ARHESENATUKAKAK was selected. The bench shows those letters, but a player who goes straight on to
  "Ask him" pays a question and hears "No."
- **Also seen.** A click on the D of KADUR, with the mouse slipping one pixel, selects 19 letters.
  An earlier selection of 90 letters is enough at that size, and one of 80 at 1280 by 1024. At 1024
  by 768, 30 are enough if the drag runs 6 pixels above the letters' middles. I didn't see it at 1366
  by 768 or 1440 by 900, or on the Doorstep.

### For the owner to decide

These are known or deliberate, but could hurt a player. I saw each one.

1. **A wrong mark gets the wrong advice.** On the Doorstep, mark the gap after letter 1, list TOR,
   SELAMI, KUN and AMI, and dig. That costs three questions, and says "You have every real word
   already. Erase any that don't belong." They all belong. Three letters stay loose, no reading can
   be shown, and no note or message mentions the mark.
2. **The screening lets near spellings of a slur through.** Stones 2034 and 2897 spell NIGG, 2514
   spells NIGUR, and 1031 and 2163 spell NEGER. Adding words to the list would change those stones.
3. **One unreadable notebook hides every stone's notes, with no message.** I damaged one entry by
   hand, and a stone that had been read opened as new. The next move saves over them all, leaving the
   old text only under the key `shelf.unread`. I found no way for play to cause it.
4. **A small phone on its side can lose the bench.** README.md's 360 by 640 is true of the window,
   but a browser's bars take some of a phone's screen. At 740 by 304 and 640 by 280, the bench starts
   below the window, so the player has to scroll to ask.
5. **Starting over gives full laurels.** Dig up the Doorstep's four words, start over and write them
   down: "Read in 0 questions", with three laurels.

### What I tried

All of it was on the built site, in Chromium.

- 1,750 random moves in 25 games, on gallery and quarry stones, against a separate model. After each
  I compared the answers, × counts, notes, flags, bench line, marks, loose letters and count.
- Double clicks and double taps on Erase, Dig and "Show him your reading", Enter held down, keys with
  modifiers or behind a dialog, and scrolling or pinching by touch in the middle of a selection or
  with the pencil in hand.
- Two tabs on one stone, a win in one while the other asks about starting over, Back during that
  question, full and blocked storage (both are reported), and saves on the largest stone number.
- The bench in 18 states at 18 window sizes, and 11 finished poems at two sizes.
- 300 questions and 100 words on the King's Stele, where a drag or a move took under 0.1 s.
