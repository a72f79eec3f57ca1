# Reviews

## 2027-01-08, at ffb6b44

**No bug was found.**

### What was tried

All of it was on the built site, in Chromium.

- 360 tales of every size and kind, most with someone at home, played by random buttons and then by hints to the book. After each of 21,500 steps, the line, refrain, cards, gauge and picture agreed with a model written apart from the code, and the one at home was nowhere on the page.
- A separate search of every line, for 99 enormous and 99 gigantic families with a member at home. It agreed on every weight and number of hugs.
- Dragging by mouse and touch, during the winning pull, and while another tab changed the line. Double clicks on the cards, double taps on Share and Begin, Enter and Escape in the form, and Back to a page whose tale had been replaced.
- Odd family numbers, and names with markup, emoji, invisible characters and other alphabets.
- Saves that were cut short or forged, storage that was full or blocked, and a book of 1,000 pulls, which opens in 2.5 s.
- A whole refrain through a fake voice. No real voice, real phone or other browser was tried.

### For the owner to decide

Each of these looks deliberate, or is within the rules. The first matters most.

1. **A damaged save brings back whoever was kept at home.** Begin family 11, big, with Granny Dot at home. Pull, cut the last five characters off the save, and reload. The fresh tale is family 529 with nobody at home, so the how-to-play shows Granny Dot at once, and the first pull brings her out. The message says that the tale was lost, but not that this choice went with it. For a child who has just lost her, that's what the list is there to prevent. Should the choice outlast the tale?
2. **"Only change the names" drops a new choice of who stays at home, without a word.** On a first visit, change the grown-up's name, choose Granny Dot in the list, and press that button. The form closes, and the first pull brings her out. The ticket says that only Begin acts on the list, but a parent could think that she'd been left out. Should the form say so?
3. **One hug in the wrong place still makes Hint rearrange a line that a hug would win.** Set up case 8 of "Let someone stay at home", and spend the hug on the mouse's "I’ll only pull next to Uncle Boris." Hint says "Put Cousin Fig just behind Pip", where moving the hug to Cousin Fig would win. The ticket only speaks of the hugs that are left.
4. **With someone at home, a sorry can come from a helper who hasn't come out.** Begin family 5801, enormous, with the cow at home, and pull once. Aunt Bertha can be given a sorry from Auntie Maud, and the refrain tells of it. She then grumbles until Maud joins the line, though Maud has no card before the next pull.
5. **Begin is half hidden at 360 by 740 on a touch screen.** It's at the bottom edge of the form, with its word cut through. The form scrolls to it, and it works.
