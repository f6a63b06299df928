# Reviews

## 2027-01-08, at 6bc365a

I drove the built page in Chromium by mouse, keys and touch, from 360 to 1440 px wide. I found one bug.

### Bug: a mouse that's lying still changes where the keys put an ad

**Input.** Open the sample week in a 1440 × 900 window. Leave the mouse over the upper part of page 3, and don't touch it again. Tab to Bluebird Diner and press Enter, 5, S, Escape, Enter. That aims it at page 5, opens and closes the Sold for menu, and puts it down.

**Right answer.** It's on page 5, and the charge is still $480. README.md says that 1 to 8 choose a page and Enter puts the ad down, and nothing else was chosen. That's what happens if the mouse lies on the masthead.

**What it did.** The ad went to page 3, under the mouse. Pages 3 and 6 turned color, the charge rose to $720, and that was saved. The outline and the note switch to page 3 as the menu opens, so she can catch it if she looks again, and Undo is there.

Two more ways to see it, each from the sample week:

- With the mouse over page 2, pick up Petal & Stem by Enter, and press S, Escape, Enter. She aimed it nowhere, so it should stay on page 4. It moved to page 2.
- With no menu: in a 900 × 600 window, Tab to Bluebird Diner, leave the mouse at (540, 485), and press Enter, 1, 5, Enter. It should be on page 5. The window scrolled there, the outline vanished, and the ad stayed on the slip, with no message.

### For the owner to decide

README.md names the first four. I saw each of these happen.

- **Gather can miss an easy $240 with just three small ads, and says nothing.** In the sample week, keep 50 on page 1, 52 on page 5 and 30 on page 8. Put Bluebird Diner and Crumb & Crust on page 2, and change Sal the Barber to color and a right-hand page. Side 2 + 7 has no Gather button. Yet moving the first two to page 4 and Sal to page 5 takes the charge from $720 to $480.
- **A replaced week can be lost without leaving the page.** The question before "Begin a week with no bookings" says that Undo can bring the bookings back "until you leave this page". I then set one Keep in a second tab, which ended Undo in the first, and the week was gone.
- **A save that's cut short can't be got back from the page.** The sample week opens, and the note that says why is gone after the first move. The old text is kept, but only a programmer can reach it.
- **What's done just after a crash is dropped, and the note blames another tab.** The earlier week showed for about a quarter of a second. A scripted press of Place the slip in that time was undone, and the note said "The dummy was changed in another tab", though there was none. The booking from before the crash did come back.
- **A name stops at 40 characters, and nothing says so.** Pasting "Tamarack County Volunteer Fire Department Auxiliary" books "Tamarack County Volunteer Fire Departmen".

### What held

- **The proved rules, on the page.** In 25 random weeks with sold positions and Keep, 100 changes of booking, 63 drags, 25 presses of Place the slip and 19 of Gather all kept the rules, by a separate model that counts cells. The news, stamps and charge matched after each.
- **Doing it twice, and going back:** double clicks and taps, a held Enter, Undo behind each dialog, and replacing the week and undoing that.
- **Saving:** two tabs, a killed browser, a reload straight after a change, the Back button, full and blocked storage, and eight kinds of bad save.
- **Odd text:** names of Unicode spaces, emoji, markup, Arabic and Japanese, and signs, fractions and huge numbers in Keep.
- **Paper and size.** As a PDF, the dummy takes one sheet, and a run sheet of 60 ads has every row whole across four. With 240 color ads and no way to gather, a change took under half a second.

I didn't try another browser, a real phone or printer, or a tab that still runs an older version.
