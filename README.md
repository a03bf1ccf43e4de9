# Where the Spaces Go

A word puzzle. An inscription in an invented language is carved without spaces, and a stonecutter
will tell you only whether a stretch of it divides wholly into words that he knows. Find the words,
and the stone regroups into a poem, with its translation.

It's a web page of HTML and SVG, written in Stet. Stet's pages are experimental, and this one has
been tried only in Chromium.

    stet run --watch    # serves the page (this and the tests need Node 22.15 or later)
    stet test           # many of the page tests need Chromium
    stet prove
    stet release        # writes the site to site/dist

## How to play

1. **Select** letters by dragging, or by tapping the first and the last. Their repeats are outlined.
   **Splice** holds that stretch, so that you can join a second one to it. Until you ask, clicking a
   listed word or an answer about one stretch makes that the second half. Clicking an answer about a
   splice selects the whole splice. After that, a drag starts afresh, but a clicked word still replaces
   the second half if you've pressed Splice and not asked since.
2. **Ask him.** A yes may mean one word or several. Asking about the same letters again is free.
3. **Write down** a word, and spaces shoulder in around it. The **pencil** marks a gap, and no word
   is laid across a mark, unless that's the only way for your words to cover the stone. **Clear** puts
   down the selection or the pencil.
4. When your words cover the stone, **show him your reading**. A wrong one costs a question.

Fewer questions earn more laurels. If you're stuck, a shard gives one real word for three questions.
If you've listed them all already, it bears one out at the same price, since a free dig would tell
you that none is missing. The message that says so goes after five seconds, or at once if you leave the
stone, start over or erase any word, real or not. Starting over wipes the count with the notes, so the
laurels are your own affair.

"How to play", on the page, lists the keys. A disabled button's key does nothing, and none is heard
while the focus is in the top bar.

The stone stays still as you select, in any window, however the bench grows or shrinks.

On a phone of 360 by 640 or more, upright or on its side, the bench stays in view while the stone
scrolls behind it, and covers at most a third of the window. It shows just the start of a long
selection, but he's asked about all of it. Long letters in the notebook's line are cut short too.

Seven stones were written by hand. From `?stone=8` on, a quarry invents a language from the number,
so a link gives a friend the same stone. Its last stone leads round to stone 8. An address that names
no stone opens the one that you last played, and then names it.

Your notes are kept in your browser. **Every move is saved, or a notice says that it isn't,** and each
such move brings back a notice that you've dismissed. You can play on while storage is full, and the
first move that finds room saves the earlier ones too. But if another tab saves before that, its notes
are kept, and this tab's unsaved moves are lost.

## What a pencil mark does

A listed word may begin or end at a mark, but isn't laid across one unless the marks are set aside
(below). Of the spacings that this leaves, the stone takes the one with the fewest loose letters, and
then the longest word at the earliest place.
The × counts, their notes, the loose letters and your reading all follow that spacing. A mark is free,
and rubbing it out brings back the spacing that you'd have had without it.

- A mark between two loose letters opens no space.
- A word with a mark inside every appearance is "split by your marks", where it would otherwise be
  "crowded out by other words".
- **If your words can cover the stone, but only by crossing a mark, all your marks are set aside.**
  They stay drawn and saved, and the notebook says so in place of the count of loose letters. The
  spacing, × counts, notes and reading are those that you'd have with no marks. That goes for every
  such list, right or wrong, so it gives nothing away.
- Selecting, asking, splicing, writing down and repeats ignore marks. So do the "Must be" lines, the
  flags and "made of your other words", which are about letters and not places.
- Marks that were saved earlier count too, but a stone that's been read stays as it was read.

## What the notebook works out

Letters are **sure** if he said yes to them, or they're a shard's word, even an erased one. A splice
counts as its joined letters. A no **rules out** some letters if, were they sure too, the refused
letters would divide wholly into sure ones. Where several answers could be named, the earliest is.
All of this is free, changes no price, and disappears once the stone is read.

- **A selection** that he hasn't been asked about "must be yes" if it divides into sure letters, shown
  with the longest first part that works, and so on. Otherwise it "must be no" if it's ruled out.
- **A listed word** is "ruled out by" a no, or else "more than one word" if it divides into two or
  more sure parts. Only "found on a shard" and "he said no" rank above those notes.
- **An answer** is flagged if your whole list would have given the other: "your words divide this" on
  a no, and "not in your words yet" on a yes.
- **A reading** that's ready to show "can't be right" if the words that it uses would have given a
  different answer, leave out a shard, include one that's used only once, or aren't as many as he
  knows. The first of those is named. A reading that he has refused gets no warning.

The bench has one such line. It's the selection's if that has one, and otherwise the reading's.

## The rules that it keeps

These are **proved** of the rules, in site/src/rules and stones/relic.stet. They say nothing of a step
that crashes or never ends.

- **His answers.** He says yes exactly when the stretch or splice has at least one complete division
  into his words, so pencil marks and listed words never affect an answer. The notebook remembers just
  the letters that you've asked about, each with the answer that he gave. No question, reading or
  shard disturbs an earlier answer.
- **The stones.** Every inscription has exactly one division, and the poem's words are that division,
  in order. Every word appears in it at least twice, and some word hides inside a longer one. "He
  knows N" is the number of words to find. No stone spells a listed offensive word of four letters or
  more anywhere, or has a shorter one as a whole word. Each stone is checked as it's made, and what's
  proved is that it passes exactly when it keeps these rules and has only the letters a to z.
- **Winning.** A reading is accepted exactly when it's the true division, and the stone counts as read
  exactly when such a reading has been shown. A reading counts as refused only if he's been shown it.
  Any list that can cover the stone gives a reading, wherever your marks are. If you've listed just
  the real words, you can always show your reading and win. Nobody wins without all the real words.
- **The secret.** Suppose that another stone has the same letters and as many words, and that he'd
  have said the same to all your questions and readings. With your notebook, it would have the same
  spacing, marks set aside, word notes, answers, progress and count, so none of those tells the two
  apart. The bench's line and the flags are worked out from those, your list and your shards, without
  the stone. Nor does a free dig tell them apart, if your shards fit both. The title, caption and look
  may differ.
- **Spacing** never loses, adds or reorders a letter, wherever your marks are. It uses only your
  words, lays none across a mark unless the marks are set aside, and leaves as few letters loose as
  any such spacing could. The count of loose letters is right, and every repeat of a stretch is found.
- **Marks are set aside** exactly when your words can cover the stone, but only by crossing one. The
  spacing, the word notes and your progress are then those of the same notebook with no marks.
- **A mark** costs nothing to make or rub out, and leaves your words, questions, readings and shards
  as they were. Rubbing it out gives the spacing that you'd have had without it.
- **A word's note** says "he said yes", "he said no" or "not asked" only if that's so. It says "split
  by your marks" only if the marks aren't set aside and every appearance of the word has one inside
  it, and never says "crowded out" of such a word. That a word which is laid nowhere gets one of those
  two is only tested, as is that the page works out the notes without the marks that are set aside.
- **What the notebook works out is never wrong,** so long as its shards are real words, which every
  move keeps true. "Must be" is what he would say, no real word is "ruled out" or "more than one
  word", and the true reading gets no warning. Each of those, and an answer's flag, is found exactly
  when its rule above applies, and names what the rule names. Other notes go by your own words and
  marks, so even a real word can be "crowded out", or be told that "real words appear twice".
- **Shards.** Digging brings back a shard that you've erased, if there is one. Otherwise it finds a
  new shard with a real word, until all have been found. That word is one that you lack, unless you
  have them all.
- **The count.** New letters cost one question, a new wrong reading one, and a new shard three.
  Repeats and the right reading are free. A count earns three laurels up to one limit, two up to
  another and otherwise one, so a lower count never earns fewer.
- **Your notes.** A move or a fresh start on one stone leaves the notes on every other as they were.
  A move loses no question, reading or shard, and no word or mark but the one that it rubs out. On a
  stone that's been read, it changes no notes.

**The proofs cover each step, but not what joins the steps to the page.** It's only tested that a
button opens the right notebook and takes its own step just once, even where rules/shelf.stet does
that. The same goes for storing your notes in the browser, and for drawing what the rules return.

Two things about the page are **checked as it's built**:

- Only game.stet may fetch a stone, and only the notebook may question one (package.stet). That
  covers functions, so it wouldn't stop a stone from being shared as a public constant.
- Starting over is proved to follow a yes in a dialog, by Stet's experimental model of pages. It and
  the moves are all that can change a notebook on the shelf, but no claim stops game.stet from
  replacing the whole shelf, as it does to take another tab's notes after a failed save.

These are **only tested**:

- That the page hands a stone to no view until it's been read, and draws real words like false ones.
- That what he says after a reading is his verdict, since showing one puts down the selection.
- That a move keeps the rest of the save, and is made on the newest saved notes, even in a tab that
  missed a win.
- That every move is saved or gets the notice, and that no saved move is lost, as two tabs play and
  storage fills and empties.
- Which half of a splice a click fills, and when a dig's message goes.
- That a read stone's link shows the laurels that its result shows, and that its words keep their
  paint even if it was read with a wrong mark, before marks counted.
- That the stones stay the same, since links and saved notebooks depend on them. The gallery, the
  quarry's first 500 and its last are pinned, as are notes that the first release saved. A number
  whose stone spelled a listed word in that release has another now, with an empty notebook.
- That the quarry finds a stone for each number (the first 500, and random ones). It gives up after
  1,000 tries.
- That questions alone can settle every gap in the seven stones.
- That words and meanings pair off, that each hidden word is told, and that the quarry's translations
  follow their words. Nothing checks the gallery's English beyond the first stone's.
- The × counts, which spacing is chosen in a tie, which sure parts "Must be yes" shows when there's a
  choice, the other notes beside listed words and their order, and the laurels' two limits.
- That a mark between loose letters opens no space, and that "made of your other words" ignores marks.
- That the selection's line comes before a warning, that only a reading that's ready gets one, and
  that the lines and flags go once the stone is read. The line is marked as a status, but hasn't been
  tried with a screen reader. The speed of a drag after 200 questions was only measured by hand.
- All that the page draws and does: selecting by mouse, touch and keys, the layout, saving, and links.
  Generated games are compared with a plain model, both in the notebook and on the page. The bench is
  measured at 390 by 844 and 360 by 640, both ways up. That the stone stays still is measured in five
  windows, and with a scroll bar that takes up room it was only tried by hand.

## Limits

- The notebook infers only what's listed above. It doesn't chain its conclusions, take a sure part
  away from a yes, learn from a refused reading, or search for vocabularies that fit. So a selection
  with no line may still be settled, and a reading with no warning may still be wrong.
- The list of English slurs and obscenities, in rules/offensive.stet, is the limit of the screening.
  A stone may still spell a word that isn't on it, or a listed one of three letters inside a word or
  across two, and a splice can spell anything. The list is fixed, since changing it changes stones.
- The words are hidden from the player, but not from someone who reads the page's code. Saved notes
  are trusted too, so someone who edits them can forge a shard or a score. The notebook believes a
  forged shard.
- Notes are filed under a stone's letters, so two numbers that gave the same letters would share a
  notebook. No two below 200,000 do.
- A save that was damaged from outside isn't mended. A repeated word or question is listed twice,
  and the question counts twice. One unreadable notebook opens all of them empty, without a word,
  though the browser keeps the old text.
- A pencil stroke that's let go off the stone marks the nearest gap.
- The keyboard's cursor can go out of sight, as on the King's Stele at 500 by 800.
- A screen reader isn't told of marks or spaces.
- In a window 320 pixels high or less, the bench can start below the window.
- On a phone, the notice of an unsaved move covers the bench's buttons until it's dismissed.

## The code

| In site/src | |
|-|-|
| rules/ | Divisions, stones, questions, the notebook and the shelf that's saved, with no vars or views. Start at division.stet. The notebook reasons in findings.stet. The secret's proof is secrecy.stet, and soundness.stet proves that the notebook is never wrong |
| stones/ | The seven poems (spoilers), and the quarry |
| drawing/ | The alphabet, the rock, the stonecutter, and where each letter sits |
| views/ | The inscription, the bench and the notebook |
| game.stet, commands.stet | The stone in play and what the views may know of it, saving, and what the buttons do |

It uses Stet's look, icons, dialog, toasts, tooltips and shortcuts. It leaves out tabs, since each
stone has an address and so is a link; list_keys, which moves along one axis, where the stone has
two; and data_table, since the notebook has only short lists, with nothing to sort or filter.
