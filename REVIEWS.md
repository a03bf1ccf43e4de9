# Reviews

## 2027-01-09, of da7b8b6

I found one small bug, in selecting. I found none in his answers, the spacing, the notebook's
reasoning, the count or saving.

### Bug: after a long selection, the next drag selects letters from the wrong row

- **Input.** In a window of 1920 by 1080, open `?stone=7` with no notes. Drag from the first letter
  to the last. Then press on the middle of the K that begins row 3, and drag straight across to the
  R of KADUR (letters 37 to 41).
- **Right answer.** KADUR, since those are the letters that were dragged across (README.md, "How to
  play"). The same drag gives KADUR when nothing was selected before.
- **What it did.** The stone jumped down 37 pixels at the press, over half a row, and
  ARHESENATUKAKAK was selected. The bench shows those letters, but a player who goes straight on to
  "Ask him" pays a question and hears "No."
- **Also seen.** A click on the D of KADUR, with the mouse slipping one pixel, selects 19 letters.
  An earlier selection of 90 letters is enough at that size, and one of 80 at 1280 by 1024. At 1024
  by 768, 30 are enough if the drag runs 6 pixels above the letters' middles. I didn't see it at 1366
  by 768 or 1440 by 900, or on the Doorstep.

### For the owner to decide

These are known or deliberate, but could hurt a player. I saw each one.

1. **A wrong mark gets the wrong advice.** On the Doorstep, mark the gap after letter 1, list TOR,
   SELAMI, KUN and AMI, and dig. That costs three questions, and says "You have every real word
   already. Erase any that don't belong." They all belong. Three letters stay loose, no reading can
   be shown, and no note or message mentions the mark.
2. **The screening lets near spellings of a slur through.** Stones 2034 and 2897 spell NIGG, 2514
   spells NIGUR, and 1031 and 2163 spell NEGER. Adding words to the list would change those stones.
3. **One unreadable notebook hides every stone's notes, with no message.** I damaged one entry by
   hand, and a stone that had been read opened as new. The next move saves over them all, leaving the
   old text only under the key `shelf.unread`. I found no way for play to cause it.
4. **A small phone on its side can lose the bench.** README.md's 360 by 640 is true of the window,
   but a browser's bars take some of a phone's screen. At 740 by 304 and 640 by 280, the bench starts
   below the window, so the player has to scroll to ask.
5. **Starting over gives full laurels.** Dig up the Doorstep's four words, start over and write them
   down: "Read in 0 questions", with three laurels.

### What I tried

All of it was on the built site, in Chromium.

- 1,750 random moves in 25 games, on gallery and quarry stones, against a separate model. After each
  I compared the answers, × counts, notes, flags, bench line, marks, loose letters and count.
- Double clicks and double taps on Erase, Dig and "Show him your reading", Enter held down, keys with
  modifiers or behind a dialog, and scrolling or pinching by touch in the middle of a selection or
  with the pencil in hand.
- Two tabs on one stone, a win in one while the other asks about starting over, Back during that
  question, full and blocked storage (both are reported), and saves on the largest stone number.
- The bench in 18 states at 18 window sizes, and 11 finished poems at two sizes.
- 300 questions and 100 words on the King's Stele, where a drag or a move took under 0.1 s.

## 2027-01-09, a second review, of f94304d

I looked where the review above didn't, and found two bugs. One loses notes but is rare, and the
other is small. The code hasn't changed since that review, so its bug is still open.

### Bug: after one failed save, a tab can stop saving, and lose a read stone

- **Input.** Open `?stone=1` with no notes, and fill the site's local storage with other keys. Ask
  about TOR, and dismiss "Your changes couldn't be saved on this device." Remove those keys. In a
  second tab, write down LU on `?stone=2`, which saves, and close that tab. In the first tab, write
  down TOR, SELAMI, KUN and AMI, show the reading, and reload.
- **Right answer.** The Doorstep is still read, in 1 question, since there was room for those moves
  ("Your notes are kept in your browser", README.md). That's what happens without the second tab, or
  without the failed save. Failing that, the page should say that it still isn't saving.
- **What it did.** It said "Well read", with no new notice. After the reload the Doorstep was unread,
  with no words and 0 questions. The second tab's notes were kept. If the notice isn't dismissed it
  stays up, and the same notes are lost.

### Bug: "You have every real word already" is shown on the next stone

- **Input.** On the Doorstep, list TOR, SELAMI, KUN and AMI, and dig. Within five seconds, show the
  reading and press "Next stone", or choose The Well in the top bar.
- **Right answer.** The message goes with its stone, as the selection and his answer do. It isn't
  true of The Well.
- **What it did.** The Well showed "0 listed · he knows 5", and under it "You have every real word
  already. Erase any that don't belong." It went five seconds after the dig.

### For the owner to decide

I saw each of these.

1. **A listed word can't be the second half of a splice.** On the Doorstep, list TOR and KUN, select
   TOR and press Splice. The bench says "Now select a second stretch to join to it." Click KUN in the
   list, and the held TOR is dropped. The bench shows KUN alone, and "Ask him" spends a question on
   it. Clicking one of his answers drops it too. A listed word does work as the first half.
2. **The keyboard's cursor goes out of sight.** On the King's Stele at 683 by 384 (a 1366 by 768
   window at 200% zoom) or 500 by 800, Tab to the stone and press Down to the last row. The cursor
   goes behind the bench, and the page doesn't scroll to follow it.
3. **A pencil stroke that's let go off the stone still makes a mark.** On the Doorstep at 1366 by 768,
   press on letter 4 with the pencil, and let go over the bench. The gap after letter 24 was marked,
   two rows from the press. A stray mark inside a word keeps the real words from winning.
4. **A screen reader isn't told of marks or spaces.** With TOR listed and a mark after letter 1,
   Chromium's accessibility tree has the bare letters, "t, letter 1" and TOR ×1. Nothing says where a
   mark or a space is, so a wrong mark can't be found that way. I used no real screen reader.
5. **The screening's gap shows on early stones too.** NIGOM is a word of stone 71, and stone 137
   spells NEGR. Those that the review above found were all past 1,000.

### What I tried

It was on the built site in Chromium, apart from the first item.

- Quarry stones 8 to 20,007, against a separate check: one division, every word twice, a hidden word,
  one meaning to a word, and no letter that can't be drawn. All passed.
- Winning 60 of those, with the ten shortest and the ten longest. The page gave the same letters, and
  at three widths no meaning overlapped another, covered a letter or left the stone.
- Selecting, asking and writing by keyboard, the focus after a button is disabled or removed, a
  capital A, Ctrl+A before a drag, a drag that ends off the stone, and resizing in mid-splice.
- Marking every gap of the Bathhouse Curse and rubbing it out by its drawn line, by mouse and touch.
- 23 addresses, most of them odd, with numbers past 2³², 2⁵³ and 2⁶³. Going back to a cached page
  after another tab had played. Storage that fills and is then freed.
- Where a second tap would land after nine buttons, at six sizes or more. None lands on Erase or
  "Start over". "Back to the stone" can lie over "Ask him", but a double tap there asked nothing.
- Pictures in high contrast and with a 24-pixel default font. Both are legible, though the large font
  pushes the bench's buttons below a 1366 by 768 window.
