# Everyone Pull the Turnip

This page is a picture-book puzzle for a grown-up and a child to play together. You talk a quarrelsome family into one tugging line, and each bargain becomes another verse of a refrain to read aloud. Once the turnip is up, your pulls become a book to read or print.

## How to play

The page is written in Stet. Run this in the project's folder, and open the address that it prints.

    stet run --watch

Each pull brings out more of the family. Ask a helper what it would take, and do them that favor. Then arrange the line until nobody grumbles, by dragging in the picture or with the arrows on the cards. This wins the tale that a first visit brings:

1. Press **Pull!** three times, and after each pull either read the refrain or press **Skip**. Seven helpers come out, and each has a card.
2. On each of these cards in turn, press **Ask** and then the favor. The gauge ends at "Strength 21 of 21".

   | Helper | Favor |
   |-|-|
   | The donkey | the honey pot |
   | Granny Dot | the sticky bun |
   | Cousin Fig | the kite |
   | The mouse | the cheese |
   | Uncle Boris | the seashell |
   | Cousin Tilly | a sorry from Granny Dot |

3. Press **Pull!** again. After the refrain, the storyteller says, "All 8 of them pulled together, and up came the turnip!"
4. Press **To supper!** The book opens at "Page 4 of 4", and **Read from the start** turns to its cover, "Pip and the Enormous Turnip".

**Hint** gives one step at a time, and **Voice** reads aloud if the browser has a voice. **New tale** takes your own names, a size of turnip and a family's number. There you can also tick **Everyone pulls**, for a turnip that takes the whole family, or choose someone under **Stays at home**, to keep them out of the story.

## The rules

These three come from the brief, SPEC.md, and must always hold.

1. The refrain names everyone in the line exactly once, in their current order, with the right bargain.
2. A helper joins or lets go according to stated conditions about neighbors and favors.
3. Each generated family has a line strong enough to win.

### The line

- A helper who has come out and been asked joins at the tail, for one of the favors that they ask for. One who swaps favors stays put.
- There's only one of each favor, so giving it takes it from everyone else who has it, and they leave. When someone leaves or is moved, the rest keep their favors and their order.
- A helper lets go if any of their conditions isn't met. A sorry only counts if whoever made it is in the line.
- If anyone lets go, the whole line tumbles. Otherwise the turnip comes up if their strength adds up to its weight.
- Until then any bargain can be changed, and there's no limit on pulls, so nobody can lose.

### Families

- A number and a size always bring the same helpers, favors and conditions. Three helpers come out at the first pull, and two at each after that.
- If someone stays at home, the others keep their order, and all their favors and conditions but those that mention the one at home. So a helper may speak of someone who only comes out at the next pull, or ask for a sorry from them.
- Whoever stays at home is in no word or picture of the tale, its hints or its book, and the how-to-play shows someone else in their place. Only the form names them, and its "7 to ask" counts the whole family.
- The turnip is lighter by the strength of the one at home, even if the winning line had no need of them. If they aren't in the family, the puzzle is the same as with nobody at home.
- If no line of the others could pull that much, the turnip weighs what their strongest line can pull. That happens for about one in eighteen choices of a family and one of its members, as when the one at home kept two quarrelers apart. Family 36, big, weighs 17, and 11 without the donkey, whose strength is 5.

### When everyone pulls

- The turnip weighs what everyone who came can pull. Only such a tale has shares and hugs, and any other is called *ordinary*.
- A helper can **share** a treat that they ask for, if exactly one other helper has it. A newcomer joins at the tail, and someone in the line stays put. A sorry can't be shared.
- Sharers must stand side by side, or both let go. For someone who's jealous, half a treat counts as having it.
- If one sharer leaves or takes another favor, the other keeps the whole treat. Giving the treat to one of its sharers sends the other away.
- The child has the fewest **hugs** with which the family can win, but at least one. A hug sets aside one condition of one helper in the line, met or not. There's none for sharers who stand apart, or for a sorry whose giver must join.
- A hug stays through moves and changes of favor. It returns if it's taken back or its helper leaves. Giving or taking back a hug is a change to the line, but the order of the hugs makes no difference.
- In the pictures, each sharer flies half of the treat on a string, and the halves meet when they stand side by side. Whoever is hugged wears a heart in the child's yellow sleeves. The cards have the same signs.
- For one second after a tap or click on Share or Hug, another that begins on the same spot is ignored, whatever is there by then. The spot is where the button was, and the 20 pixels round the tap, and it moves with the page if that's scrolled. Other taps and the keys act at once. On "Take back", only the second half of a quick double click is ignored.

### Hints

- If everyone is in the line, and the hugs that are left would win it as it stands, the hints give those hugs.
- Otherwise they put the family's winning line in order first, and then see to its hugs. They only take back a hug when there's none left to give, and they may spend the one hug where another line would need none.

### The refrain, the book and supper

- The refrain runs from the tail to the turnip, and rhymes in any order. It tells a grudge by what it's about ("a jammy coat"), so that nobody is named twice.
- A sharer "went halves", and a hugged grudge lasts "until a hug". Two grudges about the same treat are told as one, which only lasts "until a hug" if both are hugged.
- After a pull, the picture shows the line heaving until the closing couplet, and then the result. Only the picture waits, since the grown-up reads ahead. Skip, a reload, a change of names or "Recite it" ends that refrain and shows the result at once, and another tab never waits.
- The book leaves out a pull that only repeats the one before. It asks to be printed in portrait, and each page takes one sheet of Letter or A4. A line of seven or more is printed in smaller type. Printing stops the reading.
- Supper includes those who didn't pull, and tells of shares and hugs. No two guests have the same line. Its closing couplet takes four lines on a phone, and two where there's room.
- The first guest who had a sorry passes the butter, and the first who sat out "missed the last pull". Anyone else who sat out "helped earlier" if they were in a pull, even one that tumbled, but not if they were only in the line between pulls.

### Names

- A reader's name can have up to 20 characters, not counting spaces at either end. A letter with its accents is one, and so is an emoji. The form refuses a longer name, and never cuts it.
- A reader's name can't be blank, or be anyone else's. Case, spaces, common punctuation, invisible characters and how a letter is encoded make no difference, but accents do.
- A name that's too long is kept if it's already in a save. If saved names are blank or clash, they go back to Mama and Pip with no message, and the tale is kept.
- In a window of 360 pixels or more, every name in a picture is in type of at least 10 pixels, and none touches another. Crowded names take turns on two rows. A reader's name that needs more than two lines ends in an ellipsis, but only in a picture.

### The form for a new tale

- If the tale has had a pull, in any tab, Begin asks before it replaces it. "Keep this tale" or Escape goes back to the form.
- "Everyone pulls" and "Stays at home" start as they are in the current tale, and only Begin acts on them. While "Stays at home" differs from the tale, the form says so, and "Only change the names" can't be pressed.
- On an upright phone, the form's three buttons are always in view. All of it fits 360 by 740, messages included, and on a smaller screen the rest scrolls behind the buttons.

### The save

- The browser saves one tale, which all its tabs share. A pull is saved as its refrain starts, and counts from then.
- With no save, as on a first visit, the page brings a *fresh tale*, with no message. That's the ordinary tale of family 529, enormous, with Mama and Pip.
- A save is damaged if it can't be read, if it has lost or changed the name of whoever is at home, or if it breaks a proved rule below about families, lines, shares, hugs, pulls or staying at home. It's then set aside for a fresh tale, and the page says so until the next pull or new tale.
- Whoever stays at home is also saved apart from the tale, so they stay there in a fresh tale too. That backup is made whenever a tale is begun or opened. **If there's no backup that can be read, as on a first visit, the fresh tale has nobody at home.**
- A tab that's open when the save is damaged keeps its tale, unless it had missed a newer choice of someone to stay at home. Then it gets the fresh tale too.
- Saves from earlier versions of the page open as they were. One that doesn't say that everyone pulls is ordinary, and one that names nobody as staying at home has nobody there.

## What's proved, and what's only tested

The proofs are about the rules and the words, and not about the screen. **It's only tested that the page follows them:** that each button, drag and field passes on what was meant, that the cards, pictures and printed words show the right tale at the right time, and that saving, paging, printing and the voice work. Each point below is proved, except where it says otherwise.

- **The line.** Nobody stands in two places. Each helper in the line, and in each of the book's pulls, has come out, has been asked, and has a favor that they asked for. Until the win, asking, striking a bargain, moving and sitting out do as the rules say. After it, nothing in the line or the book can change.
- **Shares and hugs.** No treat goes to more than two, and no sorry to more than one. No line in the tale or its book has more hugs than the child has, and each is for a stated condition of someone in that line, never for a sorry. An ordinary tale has neither. A share or hug that's allowed takes effect, and a hug stays until it's taken back or its helper leaves. That none is wrongly refused is only tested.
- **A pull.** A helper lets go exactly when they stand apart from their sharer, or one of their own conditions is broken and not hugged. The turnip comes up exactly when nobody lets go and the line is strong enough. More hugs never spoil a win. That every sorry comes with the condition that its giver joins is only tested, for all 29,997 families.
- **Families.** Each has a line that wins, on its helpers' terms and with the child's hugs. It lists each helper, favor asked for and condition once, and everyone comes out after enough pulls. When everyone pulls, the helpers and their terms are the ordinary family's, and no line wins while anyone sits out. That a family is the size that was asked for, takes some help to win, begins quickly and is always the same is only tested.
- **Finding the winning line.** Making an ordinary family with nobody at home never fails. For any other, the line is searched for, and checked on every call. That the search finds one, and always the same one, is only tested, for every family and each member who could stay at home.
- **Staying at home.** The one at home never comes out, pulls or says sorry, and is in nobody's terms. The others keep their order and all their other terms. An ordinary turnip is lighter by at least that helper's strength, or the same if they weren't in the family. That no word or picture shows them, and that they stay at home through a change of names or a damaged save, is only tested.
- **Hints.** Following them wins, whatever was done before. If the line would only win with the hugs that are left, the hint is one of those hugs. That an ordinary tale takes at most 28 hints is only tested.
- **The refrain.** It has one verse for each member of the line, from the tail, and then the couplet. A verse has that member's name, each of their grudges once, the rhyme for their favor, shared or whole, and nothing else. A grudge lasts "until a hug" just as the rules say. A treat's name, rhymes and line for supper each mention that treat and no other.
- **The book.** It has a cover, each pull that isn't a repeat, in order, and supper. What's read for a pull is the refrain of the line as it stood then, and its caption. A recital always begins with a whole refrain or page. That it's the current line or the open page is only tested.
- **Supper.** Everyone in the family has exactly one seat, with the favor, sharer and any hug that they had in the line. A guest who sat out "helped earlier" just when they were in one of the book's pulls, unless they "missed the last pull". That only the first gets that line, that the rest of each line is right, and that no two are the same, is only tested.
- **Names.** Nobody shares a name, and neither reader's is blank, whether typed or loaded. A typed name of over 20 characters is refused too, and any other is taken whole, but for the spaces at its ends. How characters are counted, and which spellings count as the same or as blank, is only tested.
- **Begin.** It only replaces a tale if the page found no pull in it, or the player said yes to a question. Finding the pull, asking the right question, and that nothing else loses a pull, are only tested. This proof and the one about recitals rest on Stet's experimental model of pages.

It's only tested that a turnip is no lighter than it has to be, and that the child has the fewest hugs that can win. A plain search checks the weight for some 1,000 families and the hugs for some 300, nearly all of the smallest size and none gigantic. The hugs of two gigantic families are compared with known answers.

The phrases themselves aren't proved. Tests check that each condition, grudge, sorry, couplet, caption and hint says the right thing, that the verses rhyme, and that no rhyme or grudge has one of the cast's names in it. The story's other words are mostly unchecked.

## Known limits

- On a phone, Skip moves up and down while the refrain is read.
- The keyboard's focus is dropped after Skip, Garden, or an arrow that takes a helper to either end.
- "Only change the names" shuts the book.
- A slow double tap on "Take back" gives the hug again.
- Only whole names are compared. So a reader may be called Pop, Tilly or "the turnip", and those words may then be heard elsewhere in the refrain too. A look-alike letter from another alphabet makes a different name.
- Nothing checks that a saved family is the one that its number gives. So one that's edited by hand can have a sorry that counts while its giver sits out, or more hugs than the fewest.
- Stet's pages are experimental, and this one has only been tried in Chromium. The tests listen to a fake voice, and nobody has yet heard the real one. A printout's words are tested, but its sheets and the names in the pictures are only measured in the fonts of the machine that runs the tests.

## The code

    stet test           # runs the tests, some of them in Chromium
    stet test --scripts # also runs test/, which measures the built site in Chromium
    stet prove          # proves the claims

The code is in site/src, and its styles are in site/style.css and site/styles. A file's tests lie beside it, as line.tests does beside line.stet. The scripts in test/ check what a page test can't see: sizes of type, movement, sheets of paper and the time to begin.

| Part | Files |
|-|-|
| Rules | cast, favors, line, conditions, family, tale, hints, supper, repeats |
| Making a family | generate, everyone, home, search |
| The proofs about the hints, which rest on the claims in hints | winnable |
| Words | names, words, speech, refrain, narration, story |
| State | game, save, recital, voice, taps |
| Views | app, field, scene, cards, verses, book, new_tale, and the drawings in art/ |
| What the tests share | play.tests, samples.tests, old_saves.tests |
| The tests that whoever is at home outlasts a damaged save | save_at_home.tests |

The page uses Stet's look, sortable, dialog, tooltips and icons. It leaves out toasts, since the storyteller's line gives the news, and the message about a damaged save has to stay; undo, since every change to the line can be made the other way; tabs, since a book's pages are turned in order and are all printed; and combobox, since "Stays at home" has just sixteen fixed choices, which a plain select shows without a phone's keyboard.
