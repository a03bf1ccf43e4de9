# Where the Spaces Go

This is a word puzzle. An inscription in an invented language is carved without spaces, and a
stonecutter will tell you only whether a stretch of it divides wholly into words that he knows. When
you've found the words, the stone regroups into a poem, and you learn what it says.

## Starting the page

The game is a web page of HTML and SVG, written in Stet. Stet's pages are experimental, and this one
has been tried only in Chromium. To play, run the first of these commands, and open the address that
it prints.

    stet run --watch    # serves the page (this and the tests need Node 22.15 or later)
    stet test           # runs the tests, many of which need Chromium
    stet prove          # proves the claims
    stet release        # writes the site to site/dist

## How to play

The page has a stone, the stonecutter's bench below it, and your notebook. Drag across some letters,
and **ask him** about them. When you believe in a word, **write it down**, and spaces open around it
all over the stone. Once your words cover the stone, **show him your reading**. The fewer questions
you've asked, the more laurels you earn.

Three more tools can help. A **splice** joins two stretches into one question, the **pencil** marks
where you think a space goes, and a **shard** gives you a real word if you're stuck. "How to play",
on the page, lists the keys.

### A short game

The first stone is the Doorstep. He knows four words, and it's carved like this:

    TORSELAMIK
    UNSELAMIKU
    NAMIAMITOR

1. Drag across TOR, at the start. The TOR at the end is outlined, so it may be a word. Press **Ask
   him**, and he says "Yes." Press **Write it down**.
2. Select SEL, which comes next, and ask. He says "No."
3. Select SELAMI, and ask. He says "Yes", so write it down.
4. Select KUN, which runs from the first row on to the second, and ask. He says "Yes" again, so write
   it down. The notebook says "6 letters are not yet in a word."
5. Those letters are AMIAMI, in the last row. Every word appears twice, so select the first AMI and
   write it down without asking. He says "No letters left over? Then show me how you read it."
6. Press **Show him your reading**. He says "Well read." You've read the stone in 4 questions, for
   three laurels, and its translation begins "Come in, stranger."

## The rules

### The stones

- An inscription has only the letters a to z, and exactly one division into his words. The poem's
  words are that division, in order, and "he knows N" is the number of different ones.
- Every word appears at least twice, and some word hides inside a longer one.
- No stone spells a listed offensive word of four letters or more anywhere, or has a shorter one as a
  whole word.
- An unread stone keeps its secret. Beyond its letters and its number of words, you learn about its
  words only from what you've paid for, and real words are drawn just like false ones.
- Seven stones were written by hand. From `?stone=8` on, a quarry invents a language from the number,
  and its last stone leads round to stone 8. A number always gives the same stone, so you can send a
  friend the link.
- An address that names no stone opens the one that you last played, and then names it.

### Selecting

- You select a stretch by dragging, or by tapping its first and last letters. Its repeats are
  outlined. Clicking a listed word or one of his answers selects those letters, and an answer about a
  splice selects the whole splice.
- **Splice** holds the stretch as a first half. Until you ask, the second half is the latest stretch
  that you've chosen, whether on the stone, in your list or from an answer about one stretch.
- If you click an old splice in the middle of making one, it takes the new one's place. A drag then
  starts afresh, but a clicked word or stretch still replaces the second half.
- **Clear** puts down the selection or the pencil. Showing a reading puts down the selection too.
- A disabled button's key does nothing, and no key is heard while the focus is in the top bar.

### Asking and winning

- He says yes exactly when the letters have at least one complete division into his words, so a yes
  may mean one word or several. A splice counts as its joined letters. Your words and marks never
  affect an answer, and the notebook remembers each one.
- Your reading is the spacing on the stone, once no letter is loose. He accepts it exactly when it's
  the true division, and the stone is then read. So you can't win without all the real words, and a
  list of just those always wins.
- A stone that's been read stays as it was read, and no move changes its notes.
- New letters cost one question, a new wrong reading costs one, and a new shard costs three. Repeats,
  marks and the right reading are free.
- You earn three laurels up to one limit of questions, two up to another, and otherwise one. The
  notebook gives both limits, and a read stone's link shows its laurels.
- Starting over asks you first. It wipes the count with the notes, so the laurels are your own affair.

### Shards

- Digging brings back a shard that you've erased, if there is one. Otherwise it finds a new shard with
  a real word that you lack.
- If you lack none, a new shard bears out a listed word at the same price, since a free dig would tell
  you that none is missing. That goes on until every word has been found on a shard.
- A dig that adds no word says that you have them all. The message goes after five seconds, or at once
  if you press OK, leave the stone, start over or erase any word, real or not.

### Spacing and pencil marks

- The stone lays your words over its letters so as to leave the fewest loose. Where that leaves a
  choice, it takes the longest word at the earliest place. The × counts and the count of loose letters
  follow that spacing.
- The pencil marks a gap. A word may begin or end at a mark, but isn't laid across one. A mark between
  two loose letters opens no space, and rubbing a mark out gives the spacing that you'd have had
  without it.
- If your words can cover the stone, but only by crossing a mark, all your marks are set aside. They
  stay drawn and saved, and the notebook says so in place of the count of loose letters. The spacing,
  counts, notes and reading are then those that you'd have with no marks. That goes for every such
  list, right or wrong.
- Unless a weightier note applies, a word that's laid nowhere is "split by your marks" if the marks
  aren't set aside and each of its appearances has one inside it, and otherwise it's "crowded out by
  other words". These notes, and "real words appear twice", go by your own words and marks, so even a
  real word can get them.
- Selecting, splicing, writing down and repeats ignore marks. So do the "Must be" lines, the flags and
  "made of your other words", which are about letters and not places.

### What the notebook works out

Letters are **sure** if he said yes to them, or if they're a shard's word, even an erased one. A no
**rules out** some letters if, were they sure too, the refused letters would divide wholly into sure
ones. Where several answers could be named, the earliest is. All of this is free, changes no price,
and disappears once the stone is read.

- A selection that he hasn't been asked about "must be yes" if it divides into sure letters. It's
  shown with the longest first part that works, and so on. Otherwise it "must be no" if it's ruled out.
- A listed word is "ruled out by" a no, or else it's "more than one word" if it divides into two or
  more sure parts. Only "found on a shard" and "he said no" rank above those notes.
- An answer is flagged if your whole list would have given the other. A no gets "your words divide
  this", and a yes gets "not in your words yet".
- A reading that's ready to show "can't be right" if the words that it uses would have given a
  different answer, leave out a shard, include one that's used only once, or aren't as many as he
  knows. The first of those is named. A reading that he has refused gets no warning.
- The bench has room for one such line. It's the selection's if that has one, and otherwise the
  reading's.

### Your notes

- Your notes are kept in your browser, with a notebook for each stone. A move or a fresh start on one
  stone leaves the others alone, and a move loses nothing but the word or mark that it rubs out.
- Every move is saved, or a notice says that it isn't. Each such move brings back a notice that you've
  dismissed.
- You can play on while storage is full, and the first move that finds room saves the earlier ones
  too. But if another tab saves before that, its notes are kept, and this tab's unsaved moves are lost.

### The window

- The stone stays still as you select, in any window, however the bench grows or shrinks.
- On a phone of 360 by 640 or more, upright or on its side, the bench stays in view while the stone
  scrolls behind it, and covers at most a third of the window. It shows just the start of a long
  selection, but he's asked about all of it. Long letters in the notebook's line are cut short too.

## What is proved

These are proved of the functions in site/src/rules and site/src/stones/relic.stet. Each proof covers
one step, and says nothing of a step that crashes or never ends.

- **The stones** keep the first three of their rules. Each stone is checked as it's made, and what's
  proved is that it passes exactly when it keeps them.
- **His answers** follow their rule. The notebook remembers just the letters that you've asked about,
  each with the answer that he gave, and no question, reading or shard disturbs an earlier answer.
- **Winning** follows its rule, wherever your marks are. Any list that can cover the stone gives a
  reading, and a reading counts as accepted or refused only if he's been shown it.
- **The secret** is kept. Suppose that another stone has the same letters and as many words, and that
  he'd have said the same to all your questions and readings. With your notebook, it would have the
  same spacing, marks set aside, word notes, answers, progress and count. The bench's line and the
  flags are worked out from those, your list and your shards, without the stone. Nor does a free dig
  tell the two apart, if your shards fit both. The title, caption and look may differ.
- **The spacing** never loses, adds or reorders a letter. It uses only your words, keeps off the marks
  unless they're set aside, and leaves as few letters loose as any such spacing could. The count of
  loose letters is right, and every repeat of a stretch is found.
- **Marks** are set aside exactly when their rule says, and the spacing, the word notes and your
  progress are then those of a notebook with none. A mark is free, changes nothing else in the
  notebook, and leaves no trace in the spacing once it's rubbed out.
- **A word's note** says "he said yes", "he said no" or "not asked" only if that's so. When it says
  "split by your marks" or "crowded out", the word is laid nowhere, and the note is the right one of
  the two.
- **What the notebook works out is never wrong,** so long as its shards are real words, which every
  move keeps true. "Must be" is what he would say, no real word is "ruled out" or "more than one
  word", and the true reading gets no warning. Each of those, and an answer's flag, is found exactly
  when its rule applies, and names what the rule names.
- **Digging** finds the shard that its rules say. On an unread stone, a dig adds no word only if you
  have every real one.
- **The count** goes by the prices above. The laurels follow from it and the two limits, so a lower
  count never earns fewer.
- **Your notes** lose nothing to a move but the word or mark that it rubs out, and a read stone's don't
  change at all. No move or fresh start touches another stone's.

Two things about the page are checked as it's built:

- Only game.stet may fetch a stone or hand saving.stet a change, and only the notebook may question a
  stone (package.stet). That wouldn't stop a stone from being shared as a public constant.
- Starting over is proved to follow a yes in a dialog, by Stet's experimental model of pages. It and
  the moves are all that can change a notebook on the shelf. But no claim stops game.stet or
  saving.stet from replacing the whole shelf, as saving.stet does to take another tab's notes.

## What is only tested

Nothing that joins the proved steps to the page is proved. Tests alone check these things:

- A button opens the right notebook and takes its own step just once, even where rules/shelf.stet does
  that. Generated games are compared with a plain model, both in the notebook and on the page.
- The page draws what the rules return, and selecting by mouse, touch and keys works, as do the links.
  That includes which half of a splice a click fills, when a dig's message goes, and the game above.
- The page hands a stone to no view until it's been read, and draws real words like false ones.
- What he says after a reading is his verdict.
- A move keeps the rest of the save, and is made on the newest saved notes, even in a tab that missed
  a win. Every move is saved or gets the notice, and no saved move is lost, as two tabs play and
  storage fills and empties.
- A read stone's link shows the laurels that its result shows, and its words keep their paint even if
  its notes have a wrong mark.
- The stones stay the same, since links and saved notebooks depend on them. The gallery, the quarry's
  first 500 and its last are pinned. Notes that the first release saved still open, except that a
  number whose stone spelled a listed word then has another stone, with an empty notebook.
- The quarry finds a stone for each of the first 500 numbers, and for random ones. It gives up after
  1,000 tries.
- Questions alone can settle every gap in the seven stones.
- Words and meanings pair off, each hidden word is told, and the quarry's translations follow their
  words. Nothing checks the gallery's English beyond the first stone's.
- The × counts and the laurels' two limits are right. So is the choice among spacings that tie, and
  among the sure parts that "Must be yes" could show.
- A word that's laid nowhere does get "split by your marks" or "crowded out", and the other notes
  beside listed words are right and in order.
- A mark between loose letters opens no space, and "made of your other words" ignores marks.
- The selection's line comes before a warning, only a reading that's ready gets one, and the lines and
  flags go once the stone is read.
- The bench fits at 390 by 844 and 360 by 640, both ways up, and the stone stays still in five windows.

Two things were only tried by hand: the speed of a drag after 200 questions, and that the stone stays
still beside a scroll bar that takes up room. The bench's line is marked as a status, but hasn't been
tried with a screen reader.

## Limits

- The notebook infers only what's listed above. It doesn't chain its conclusions, take a sure part
  away from a yes, learn from a refused reading, or search for vocabularies that fit. So a selection
  with no line may still be settled, and a reading with no warning may still be wrong.
- The list of English slurs and obscenities, in rules/offensive.stet, is the limit of the screening.
  A stone may still spell a word that isn't on it, or a listed one of three letters inside a word or
  across two, and a splice can spell anything. The list is fixed, since changing it changes stones.
- The words are hidden from the player, but not from someone who reads the page's code. Saved notes
  are trusted too, so someone who edits them can forge a shard or a score. The notebook believes a
  forged shard.
- Notes are filed under a stone's letters, so two numbers that gave the same letters would share a
  notebook. No two below 200,000 do.
- A save that was damaged from outside isn't mended. A repeated word or question is listed twice,
  and the question counts twice. One unreadable notebook opens all of them empty, without a word,
  though the browser keeps the old text.
- A pencil stroke that's let go off the stone marks the nearest gap.
- The keyboard's cursor can go out of sight, as on the King's Stele at 500 by 800.
- A screen reader isn't told of marks or spaces.
- In a window 320 pixels high or less, the bench can start below the window.
- On a phone, the notice of an unsaved move covers the bench's buttons until it's dismissed.

## The code

The program is in site/src. A file's tests are beside it, under the same name.

| Where | What it holds |
|-|-|
| rules/ | The rules, with no vars or views. Start at division.stet, and go on to stone.stet and notebook.stet. spacing.stet lays out your words, evidence.stet gives each its note, findings.stet reasons, and shelf.stet is what's saved. secrecy.stet, soundness.stet and marks.stet hold only proofs. |
| stones/ | The seven poems, which are spoilers, and the quarry. |
| drawing/ | The alphabet, the rock, the stonecutter, and where each letter sits. |
| views/ | The inscription, the bench and the notebook. still_stone.css and still_stone.stet keep the stone still. |
| app.stet | The page as a whole. |
| address.stet | Which stone is in play. |
| game.stet | That stone, what the views may know of it, and the moves. |
| saving.stet | Saving, and when a tab gives up the moves that it couldn't save. |
| commands.stet, digging.stet | What the bench's buttons do, and a dig with its message. |
| notices.stet | Messages that the page can take back. |
| ../layouts.css | The four layouts, and the sizes of window at which they change. |

Two files of tests span several views: marks.tests plays with the pencil, and views/layouts.tests
tries small windows. The tests share their stones and notebooks in fixtures.tests, their saved notes
in planting.tests, their steps in playing.tests, and the bench's longest contents in
views/scenes.tests. Those helpers all count letters from 0.

The page uses Stet's look, icons, dialog, toasts, tooltips and shortcuts. It leaves out tabs, since each
stone has an address and so is a link; list_keys, which moves along one axis, where the stone has
two; and data_table, since the notebook has only short lists, with nothing to sort or filter.
