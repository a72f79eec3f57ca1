# Everyone Pull the Turnip

A picture-book puzzle to play with a child. Talk a quarrelsome family into one tugging line, and each bargain becomes another verse of a refrain that rhymes in any order.

1. **Pull.** The noise brings out more of the family.
2. **Ask** a helper what it would take, and do them a favor. There's only one of each to give.
3. **Arrange** the line, by dragging in the picture or with the arrows on the cards, until nobody grumbles. **Hint** gives one step at a time.
4. When the turnip is up, go **to supper**. Your pulls are now a book to read or print.

**Voice** reads aloud, if the browser has a voice. **New tale** takes your own names, of up to 20 characters, a size of turnip and a family's number. The browser saves one tale, so it asks before another replaces one that has had a pull.

Tick **Everyone pulls** there for a turnip that takes the whole family. Helpers can then **share** a treat, and a **hug** sets a grudge aside. Choose someone under **Stays at home** to keep them out of the story.

    stet run --watch    # serves it on port 8080
    stet test           # runs the tests, some of them in Chromium
    stet test --scripts # also runs test/, which measures the built site in Chromium
    stet prove          # proves the claims

It's written in Stet, whose pages are experimental. It has only been tried in Chromium.

## The rules

- A helper joins for one of the favors that they ask for, and leaves if it's given to someone else.
- A helper lets go if any of their conditions isn't met. An apology only counts if whoever made it is in the line.
- If anyone lets go, the whole line tumbles. Otherwise the turnip comes up if their strength adds up to its weight.
- Until then any bargain can be changed, and there's no limit on pulls, so nobody can lose.
- The refrain runs from the tail to the turnip. It tells a grudge by what it's about ("a jammy coat"), so that nobody is named twice. Two grudges about the same treat are told as one.
- After a pull, the picture shows the line heaving until the closing couplet, and then the result. Only the picture waits, since the grown-up reads ahead. Skip, a reload, a change of names or "Recite it" ends that refrain, and shows the result at once, as another tab does.
- The book leaves out a pull that only repeats the one before. Supper includes those who didn't pull. Printing stops the reading.
- At supper, the first guest who had a sorry passes the butter, and the first who sat out "missed the last pull". Anyone else who sat out "helped earlier" if they were in a pull, even one that tumbled, but not if they were only in the line between pulls. No two guests have the same line. The closing couplet takes four lines on a phone, and two where there's room.
- If the tale has had a pull, in any tab, Begin asks before it replaces it. "Keep this tale" or Escape goes back to the form. A pull counts from when it's saved, which is as its refrain starts.
- On an upright phone, the form's three buttons are always in view. All of it fits 360 by 740, messages included, and on a smaller screen the rest scrolls behind the buttons.
- The book asks to be printed in portrait, and each page takes one sheet of Letter or A4. A line of seven or more is printed in smaller type.
- In a window of 360 pixels or more, every name in a picture is in type of at least 10 pixels, and none touches another. Where they're crowded they take turns on two rows. A reader's name that needs more than two lines ends in an ellipsis, but only in a picture.
- A reader's name can have up to 20 characters, not counting spaces at either end. A letter with its accents is one, and so is an emoji. A longer name is refused in the form, and is never cut. One that's already in a save is kept.
- A reader's name can't be blank, or be anyone else's. Case, spaces, common punctuation, invisible characters and how a letter is encoded make no difference, but accents do.

### When everyone pulls

- A number and size bring the same helpers, favors and conditions as in an ordinary tale, but the turnip weighs what the whole family can pull. A first visit, a save from before this choice and the tale that replaces a damaged save are ordinary, with no shares or hugs.
- A helper can **share** a treat that they ask for, if exactly one other helper has it. A newcomer joins at the tail, and someone in the line stays put. A sorry can't be shared.
- Sharers must stand side by side, or both let go. For someone who's jealous, half a treat counts as having it.
- If one sharer leaves or takes another favor, the other keeps the whole treat. Giving a treat takes it from everyone else who has it, and they leave. That goes for giving it to one of its two sharers too.
- The child has the fewest **hugs** with which the family can win, but at least one. A hug sets aside one condition of one helper in the line, met or not. There's none for sharers who stand apart, or for a sorry whose giver must join.
- A hug can be taken back, and returns if its helper leaves. It stays through moves and changes of favor.
- Giving or taking back a hug is a change to the line, but the order in which hugs were given makes no difference.
- A sharer "went halves" in the refrain, and a hugged grudge lasts "until a hug". Two grudges that are told as one only get that if both are hugged. Supper tells of shares and hugs too.
- In the pictures, each sharer flies half of the treat on a string, and the halves meet when they stand side by side. Whoever is hugged wears a heart in the child's yellow sleeves. The cards have the same signs.
- For one second after a tap or click on Share or Hug, another that begins on the same spot is ignored, whatever is there by then. The spot is where the button was, and the 20 pixels round the tap, and it moves with the page if that's scrolled. Other taps and the keys act at once. On Take back, only the second half of a quick double click is ignored.
- If everyone is in the line, and the hugs that are left would win it as it stands, the hints give those hugs. Otherwise they put the line in order first, and then see to the hugs. They only take one back when there's none left to give, and they may spend the one hug where another line would need none.

### When someone stays at home

- The list starts as it is in the current tale, and only Begin acts on it. While it differs from the current tale, the form says so, and "Only change the names" can't be pressed.
- A first visit and a save from before this choice have nobody at home.
- The choice is also saved apart from the tale, so whoever is at home stays there in the tale that replaces a damaged or missing save. That goes for an older save too, once it has been opened. **If the choice can't be read either, nobody is at home.**
- A tab that's open when the save is damaged keeps its tale, unless it had missed a newer choice of someone to stay at home. Then it gets the fresh tale too.
- Whoever stays at home is in no word or picture of the tale, its hints or its book. Only the form names them. Where the how-to-play has their picture, it shows someone else.
- A number and size bring the same family, less that helper. If they weren't in it, the puzzle is unchanged. The form's "7 to ask" still counts the whole family.
- The others come out in the same order, three and then two at a time. So one of them may now speak of someone who only comes out at the next pull.
- They keep their favors and conditions, except those that mention the one at home, such as a sorry from them.
- The turnip is lighter by the strength of the one at home, even if the winning line had no need of them. **If no line of the others could pull that much, it weighs what their strongest line can pull,** since every family must be able to win. That's so for about one in eighteen choices of a family and one of its members, as when the one at home kept two quarrelers apart, or owed someone a sorry. Family 36, big, weighs 17, and 11 without the donkey, whose strength is 5.
- When everyone pulls, that's everyone who came, and the weight and the hugs follow the usual rules for them.

## What's proved, and what's only tested

The proofs are about the rules and the words, and not about the screen. **It's only tested that the page follows them:** that each button, drag and field passes on what was meant, that the cards, pictures and printed words show the right tale at the right time, and that saving, paging, printing and the voice work. Other gaps are given beside their rules.

**The line**

- Nobody stands in two places. No treat goes to more than two helpers, and no sorry to more than one. A family lists each helper, favor asked for and condition once.
- Every helper in the line has come out, has been asked, and has a favor that they asked for. That goes for each pull in the book too.
- No more hugs are in use than the child has, in the line or in the book. Each is for a stated condition of someone in that line, and never for a sorry. An ordinary tale has no shares or hugs.
- Until the tale is won, the player can ask anyone who has come out, strike a bargain, move a helper or let one sit out. A newcomer joins at the tail, whoever loses a favor leaves, and the rest keep their favors and their order.
- A share or a hug that's allowed takes effect, and a hug stays until it's taken back or its helper leaves. That none is refused when the rules allow it is only tested.
- After the win, the line and the book's pulls can't change.

**A pull**

- A helper lets go exactly when they stand apart from their sharer, or one of their own conditions is broken and not hugged. That every sorry comes with the condition that its giver joins is only tested, for all 29,997 families.
- The turnip comes up exactly when nobody lets go and the line's strength is at least its weight. More hugs never spoil a win.

**Families and hints**

- Every family has a line that wins, on its helpers' own terms and with the hugs that the child has. Everyone comes out after enough pulls.
- Making an ordinary family with nobody at home never fails. When everyone pulls or someone stays at home, the winning line is searched for, and checked on every call. That the search finds one is only tested, for every family and each member who could stay at home.
- When everyone pulls, the helpers, favors and conditions are the ordinary family's, and no line wins while anyone sits out.
- Following the hints wins, whatever was done before. If the line doesn't win yet, but would with the hugs that are left, the hint is one of those hugs. That an ordinary tale takes at most 28 hints is only tested.
- It's only tested that a family is the size that was asked for, that it takes some help to win, that a tale begins quickly, and that with nobody at home each number and size brings the family and weight that it always has.

**Staying at home**

- Whoever stays at home never comes out, never pulls or says sorry, and is in nobody's favors or conditions. That no word or picture shows them, and that the choice outlasts a change of names or a damaged save, is only tested.
- The others keep their order, and all their other favors and conditions.
- An ordinary turnip is lighter by at least the strength of the one at home. If they weren't in the family, it weighs the same.

It isn't proved that this turnip is no lighter than it has to be, or that the child has the fewest hugs that can win. Tests compare the weight with a plain search for some 1,000 families, and the hugs for some 300. Nearly all of those are big, which is the smallest size, and none is gigantic. The hugs of two gigantic families are compared with known answers.

**The refrain, the book and supper**

- The refrain has one verse for each member of the line, from the tail, and then the closing couplet. A verse has that member's name, each of their own grudges once, the rhyme for their own favor, shared or whole, and nothing else. A grudge lasts "until a hug" just when every condition that it tells of is hugged.
- A treat's name, its two rhymes and its line for supper each mention that treat and no other.
- The book has a cover, each pull that isn't a repeat, in order, and supper. What's read for a pull is the refrain of the line as it stood then, and its caption.
- A recital is always begun with a whole refrain or a whole page. That it's the current line or the open page is only tested.
- Supper has exactly one seat for everyone in the family, with the favor, the sharer and any hug that they had in the line.
- A guest who sat out is said to have "helped earlier" just when they were in one of the book's pulls, unless their line is "missed the last pull". That only the first of them gets that one, that the rest of each guest's sentence is right, and that no two are the same, is only tested.

The phrases themselves aren't proved. Tests check that each condition, grudge, sorry, couplet, caption and hint says the right thing, that the verses rhyme, and that no rhyme or grudge has one of the cast's names in it. The story's other words are mostly unchecked.

**Names, and a new tale**

- Nobody shares a name, and neither reader's is blank, whether it was typed or loaded. A typed name of over 20 characters is refused too. Any other is taken whole, but for the spaces at its ends. How characters are counted, and which spellings count as the same or as blank, is only tested.
- Begin only replaces a tale if the page found no pull in it, or the player said yes to a question. Finding the pull, asking the right question, and that nothing else that's pressed loses a pull, are only tested.

The proofs about Begin and about recitals rest on Stet's model of pages, which is experimental.

### Other limits

**A saved tale is checked as it's loaded,** against the proved rules above about families, lines, shares, hugs, pulls and mentions of whoever is at home. If it breaks one, has lost or changed the name of whoever is at home, or can't be read at all, it's set aside for a fresh tale of family 529, enormous, and the page says so until the next pull or new tale. If only its names clash, they go back to Mama and Pip, with no message, and the tale is kept. Nothing checks that a saved family is the one that its number gives, so one that's edited by hand can have an apology that counts while its giver sits out, or more hugs than the fewest.

Only whole names are compared. So a reader may be called Pop, Tilly or "the turnip", and those words may then be heard elsewhere in the refrain too. A name that borrows a look-alike letter from another alphabet counts as a different name.

The tests listen to a fake voice, and nobody has yet heard the real one. A printout's words are tested, and its sheets are counted in a PDF from Chromium. That and the names in the pictures are only measured in the fonts of the machine that runs the tests.

## Known limits

- On a phone, Skip moves up and down while the refrain is read.
- The keyboard's focus is dropped after Skip, Garden, or an arrow that takes a helper to either end.
- "Only change the names" shuts the book.
- A slow double tap on "Take back" gives the hug again.

## The code

It's in site/src, and its styles are in site/styles. The scripts in test/ check what a page test can't see: sizes of type, movement, sheets of paper and the time to begin.

| Part | Files |
|-|-|
| Rules | cast, favors, line, conditions, family, generate, search, everyone, home, tale, hints, supper, repeats |
| The proofs about the hints | winnable |
| Words | names, words, speech, refrain, narration, story |
| State | game, save, recital, voice, taps |
| Views | app, field, scene, cards, verses, book, new_tale, and the drawings in art/ |

It uses Stet's look, sortable, dialog, tooltips and icons. It leaves out toasts, since the storyteller's line gives the news, and the message about a damaged save has to stay; undo, since every change to the line can be made the other way; tabs, since a book's pages are turned in order and are all printed; and combobox, since "Stays at home" has just sixteen fixed choices, which a plain select shows without a phone's keyboard.
