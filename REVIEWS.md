# Reviews

Five of the ten points below have since been fixed: 1, 2 and 5 of the first review, and 1 and 2 of the second. The owner chose to leave the others as they are.

## 2027-01-08, at ffb6b44

**No bug was found.**

### What was tried

All of it was on the built site, in Chromium.

- 360 tales of every size and kind, most with someone at home, played by random buttons and then by hints to the book. After each of 21,500 steps, the line, refrain, cards, gauge and picture agreed with a model written apart from the code, and the one at home was nowhere on the page.
- A separate search of every line, for 99 enormous and 99 gigantic families with a member at home. It agreed on every weight and number of hugs.
- Dragging by mouse and touch, during the winning pull, and while another tab changed the line. Double clicks on the cards, double taps on Share and Begin, Enter and Escape in the form, and Back to a page whose tale had been replaced.
- Odd family numbers, and names with markup, emoji, invisible characters and other alphabets.
- Saves that were cut short or forged, storage that was full or blocked, and a book of 1,000 pulls, which opens in 2.5 s.
- A whole refrain through a fake voice. No real voice, real phone or other browser was tried.

### For the owner to decide

Each of these looks deliberate, or is within the rules. The first matters most.

1. **A damaged save brings back whoever was kept at home.** Begin family 11, big, with Granny Dot at home. Pull, cut the last five characters off the save, and reload. The fresh tale is family 529 with nobody at home, so the how-to-play shows Granny Dot at once, and the first pull brings her out. The message says that the tale was lost, but not that this choice went with it. For a child who has just lost her, that's what the list is there to prevent. Should the choice outlast the tale?
2. **"Only change the names" drops a new choice of who stays at home, without a word.** On a first visit, change the grown-up's name, choose Granny Dot in the list, and press that button. The form closes, and the first pull brings her out. The ticket says that only Begin acts on the list, but a parent could think that she'd been left out. Should the form say so?
3. **One hug in the wrong place still makes Hint rearrange a line that a hug would win.** Set up case 8 of "Let someone stay at home", and spend the hug on the mouse's "I’ll only pull next to Uncle Boris." Hint says "Put Cousin Fig just behind Pip", where moving the hug to Cousin Fig would win. The ticket only speaks of the hugs that are left.
4. **With someone at home, a sorry can come from a helper who hasn't come out.** Begin family 5801, enormous, with the cow at home, and pull once. Aunt Bertha can be given a sorry from Auntie Maud, and the refrain tells of it. She then grumbles until Maud joins the line, though Maud has no card before the next pull.
5. **Begin is half hidden at 360 by 740 on a touch screen.** It's at the bottom edge of the form, with its word cut through. The form scrolls to it, and it works.

## 2027-01-08, a second review, at 7598975

**No bug was found.** The code is the same as in the review above, whose five questions are still open.

### What was tried

It looked where that review didn't, again on the built site in Chromium.

- 24 saves, half played or won, that were made by four earlier builds, from c18b6b3 on. Each opened as it was, but for a doubled grudge that's now told once, and the hints took it to the book.
- 60 books of random families, of every size and kind, with the longest names. Each of their 511 pages printed on one sheet, of Letter and of A4.
- The names in the pictures of five families, at 119 widths from 360 pixels up. None was small, cut or touching another.
- A whole tale by the keyboard alone, Enter held down in the form, a name typed through a Japanese input method, and moving a helper by two taps or by the keys, with a pull or a sitting out in between.
- A double click against a single one, on every offer of family 529's winning lines and on 40 shares, by mouse and touch. In 23 sizes of window, "Begin anyway" is never where Begin was.
- Two hugs given again in the other order, across a reload, which earns no new page. A tab that was frozen while another won, and a book that was won with the storage full.
- A slow fake voice that was turned on and off in the middle of a verse, and cut off by turning pages. Voice in a browser that has no voices.
- Dark mode, forced colors, reduced motion, a phone on its side, and one of 320 pixels. Still no real voice, real phone or other browser was tried.

### For the owner to decide

None of these breaks a stated rule or loses anything. The first matters most.

1. **Supper can say that someone didn't pull, when the same book shows them pulling.** Begin family 50, gigantic, and pull twice. Give the dog the honey pot and then Cousin Fig the seashell, and pull. Let both sit out, and win by the hints. Page 3 has the dog in the line, holding on, and supper says "The dog didn’t pull, but licked every plate clean." Only the first to sit out gets the careful "missed the last pull". Others "only watched" or "dozed through the pulling", whatever they did before. Should those lines be kept for helpers who were in no pull?
2. **A slow second tap on Share can undo the share.** Begin family 529, enormous, with "Everyone pulls". Pull three times, give Granny Dot the sticky bun, and ask Cousin Tilly. Tap her Share twice in the same spot, 0.7 s apart. Her card has grown, so the second tap gives her a sorry from Granny Dot in place of her half. Taps within 0.4 s are safe, but a small child's may be slower.
3. **On a phone, Skip moves while the refrain is read.** At 360 by 740, pull with the winning line of family 2144, gigantic, with "Everyone pulls". As the verses change length, Skip goes up and down by as much as 42 pixels, which is about its own height.
4. **The keyboard's focus is dropped in three places.** After Enter on Skip, on Garden, or on an arrow that takes a helper to the front of the line, nothing has the focus until Tab is pressed. The tale can still be won by the keys.
5. **"Only change the names" shuts the book,** in this tab and in any other, and goes back to the garden. A parent who puts the child's name in just before printing has to press "To supper!" again.
