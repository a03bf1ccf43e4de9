# Where the Spaces Go

A word puzzle. An inscription in an invented language is carved without spaces, and a stonecutter
will tell you only whether a stretch of it divides wholly into words that he knows. Find the words,
and the stone regroups into a poem, with its translation.

It's a web page of HTML and SVG, written in Stet. Stet's pages are experimental, and this one has
been tried only in Chromium.

    stet run --watch    # serves the page (this and the tests need Node 22.15 or later)
    stet test           # many of the page tests need Chromium
    stet prove
    stet release        # writes the site to site/dist

## How to play

1. **Select** letters by dragging, or by tapping the first and the last. Their repeats are outlined.
   **Splice** holds that stretch, so that you can join a second one to it.
2. **Ask him.** A yes may mean one word or several. Asking about the same letters again is free.
3. **Write down** a word, and spaces shoulder in around it. The **pencil** marks a gap, as a note.
4. When your words cover the stone, **show him your reading**. A wrong one costs a question.

Fewer questions earn more laurels. If you're stuck, a shard gives one real word for three questions.
"How to play", on the page, lists the keys.

Seven stones were written by hand. From `?stone=8` on, a quarry invents a language from the number,
so a link gives a friend the same stone. Your notes are kept in your browser.

## The rules that it keeps

These are **proved**, of the code in site/src/rules, for calls that return:

- He says yes exactly when the stretch or splice has at least one complete division into his words.
  That holds whatever is in the notebook, so pencil marks and listed words never affect an answer.
  It holds of the answers that the notebook recalls, too.
- Every stone's inscription has exactly one division. Every word of its vocabulary appears in that
  division at least twice, and some word hides inside a longer one. Each stone is checked as it's
  made, and what's proved is that no stone that breaks these rules can pass.
- A reading is accepted exactly when it's the true division. Someone who has listed just the real
  words always wins by showing it, and nobody wins without all of them.
- Spacing the inscription by your list never loses, adds or reorders a letter, and uses only your
  words. If your list can cover the whole stone, it does.
- The word on a shard is a real one.

These are **only tested**:

- That a sound stone isn't refused (against a slow model), and that the quarry finds one for each
  number (the first 500, and random ones). It gives up after 1,000 tries.
- That a list that can't cover the stone leaves as few letters loose as it can (against a slow model).
- That questions alone can settle every gap in the seven stones.
- That a question is remembered, the question count, the laurels, and the notes beside listed words.
- All that the page draws and does: selecting by mouse, touch and keys, the layout, saving, and links.

The words are hidden from the player, but not from someone who reads the page's code.

## The code

| In site/src | |
|-|-|
| rules/ | Divisions, stones, questions and the notebook, with no vars or views. Start at division.stet |
| stones/ | The seven poems (spoilers), and the quarry |
| drawing/ | The alphabet, the rock, the stonecutter, and where each letter sits |
| views/ | The inscription, the bench and the notebook |
| game.stet, commands.stet | The stone in play, what's saved, and what the buttons do |

It uses Stet's look, icons, dialog, toasts, tooltips and shortcuts. It leaves out tabs, since each
stone has an address and so is a link; list_keys, which moves along one axis, where the stone has
two; and data_table, since the notebook has only short lists, with nothing to sort or filter.
