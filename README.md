# Everyone Pull the Turnip

A picture-book puzzle to play with a child. Talk a quarrelsome family into one tugging line, and each bargain becomes another verse of a refrain that rhymes in any order.

1. **Pull.** The noise brings out more of the family.
2. **Ask** a helper what it would take, and do them a favor. There's only one of each to give.
3. **Arrange** the line, by dragging in the picture or with the arrows on the cards, until nobody grumbles. **Hint** gives one step at a time.
4. When the turnip is up, go **to supper**. Your pulls are now a book to read or print.

**Voice** reads aloud, if the browser has a voice. **New tale** takes your own names, a size of turnip and a family's number. The tale is saved in the browser.

    stet run --watch    # serves it on port 8080
    stet test           # runs the tests, some of them in Chromium
    stet prove          # proves the claims

It's written in Stet, whose pages are experimental. It has only been tried in Chromium.

## The rules

- A helper joins for one of the favors that they ask for, and leaves if it goes to someone else.
- A helper lets go if any of their conditions isn't met. An apology only counts if whoever made it is in the line.
- If anyone lets go, the whole line tumbles. Otherwise the turnip comes up if their strength adds up to its weight.
- Until then any bargain can be changed, and there's no limit on pulls, so nobody can lose.
- The refrain runs from the tail to the turnip. It tells a grudge by what it's about ("a jammy coat"), so that nobody is named twice.
- The book leaves out a pull that only repeats the one before. Supper includes those who didn't pull.

## What's proved, and what's only tested

| Proved | Only tested |
|-|-|
| The refrain has one verse for each member of the line, in order, with their name, and each helper's verse has the rhyme for that helper's own favor. | That the rhymes and grudges have the right words, and that the finished text names nobody twice. |
| Nobody stands in two places, no favor is promised twice, and every helper in the line was asked and has a favor that they asked for. Until the tale is won, a helper who has been asked joins when given such a favor. | That newcomers join at the tail, and that a move keeps the others in order. |
| A helper lets go exactly when one of their own conditions is broken, judged by who holds whom and who has what. The turnip comes up exactly when nobody lets go and the line is strong enough. | That the cards put each condition in the right words, and that strengths are added up rightly. |
| Making a family never panics, and every family has a line of its own helpers, on their own terms, that pulls up the turnip. | That a player can reach it: following the hints wins from generated muddles, and a plain search wins with small families. |
| Supper has exactly one seat for everyone in the family, with the favor that they had in the line. | Everything that's drawn, and the dragging, reciting, saving and paging. |

The tests listen to a fake voice, and nobody has yet heard the real one. The printed layout has been looked at, but has no test.

## The code

It's in site/src, and its styles are in site/styles.

| Part | Files |
|-|-|
| Rules | cast, favors, line, conditions, family, generate, tale, hints, supper |
| Words | names, words, speech, refrain, narration, story |
| State | game, recital, voice |
| Views | app, field, scene, cards, verses, book, new_tale, and the drawings in art/ |

It uses Stet's look, sortable, dialog, tooltips and icons. It leaves out toasts, since the storyteller's line gives all the news; undo, since every change to the line can be made the other way; and tabs, since a book's pages are turned in order and are all printed.
