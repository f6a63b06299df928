# Reviews

## 2027-01-08, at 6bc365a

I drove the built page in Chromium by mouse, keys and touch, from 360 to 1440 px wide. I found one bug.

### Bug: a mouse that's lying still changes where the keys put an ad

**Input.** Open the sample week in a 1440 × 900 window. Leave the mouse over the upper part of page 3, and don't touch it again. Tab to Bluebird Diner and press Enter, 5, S, Escape, Enter. That aims it at page 5, opens and closes the Sold for menu, and puts it down.

**Right answer.** It's on page 5, and the charge is still $480. README.md says that 1 to 8 choose a page and Enter puts the ad down, and nothing else was chosen. That's what happens if the mouse lies on the masthead.

**What it did.** The ad went to page 3, under the mouse. Pages 3 and 6 turned color, the charge rose to $720, and that was saved. The outline and the note switch to page 3 as the menu opens, so she can catch it if she looks again, and Undo is there.

Two more ways to see it, each from the sample week:

- With the mouse over page 2, pick up Petal & Stem by Enter, and press S, Escape, Enter. She aimed it nowhere, so it should stay on page 4. It moved to page 2.
- With no menu: in a 900 × 600 window, Tab to Bluebird Diner, leave the mouse at (540, 485), and press Enter, 1, 5, Enter. It should be on page 5. The window scrolled there, the outline vanished, and the ad stayed on the slip, with no message.

### For the owner to decide

README.md names the first four. I saw each of these happen.

- **Gather can miss an easy $240 with just three small ads, and says nothing.** In the sample week, keep 50 on page 1, 52 on page 5 and 30 on page 8. Put Bluebird Diner and Crumb & Crust on page 2, and change Sal the Barber to color and a right-hand page. Side 2 + 7 has no Gather button. Yet moving the first two to page 4 and Sal to page 5 takes the charge from $720 to $480.
- **A replaced week can be lost without leaving the page.** The question before "Begin a week with no bookings" says that Undo can bring the bookings back "until you leave this page". I then set one Keep in a second tab, which ended Undo in the first, and the week was gone.
- **A save that's cut short can't be got back from the page.** The sample week opens, and the note that says why is gone after the first move. The old text is kept, but only a programmer can reach it.
- **What's done just after a crash is dropped, and the note blames another tab.** The earlier week showed for about a quarter of a second. A scripted press of Place the slip in that time was undone, and the note said "The dummy was changed in another tab", though there was none. The booking from before the crash did come back.
- **A name stops at 40 characters, and nothing says so.** Pasting "Tamarack County Volunteer Fire Department Auxiliary" books "Tamarack County Volunteer Fire Departmen".

### What held

- **The proved rules, on the page.** In 25 random weeks with sold positions and Keep, 100 changes of booking, 63 drags, 25 presses of Place the slip and 19 of Gather all kept the rules, by a separate model that counts cells. The news, stamps and charge matched after each.
- **Doing it twice, and going back:** double clicks and taps, a held Enter, Undo behind each dialog, and replacing the week and undoing that.
- **Saving:** two tabs, a killed browser, a reload straight after a change, the Back button, full and blocked storage, and eight kinds of bad save.
- **Odd text:** names of Unicode spaces, emoji, markup, Arabic and Japanese, and signs, fractions and huge numbers in Keep.
- **Paper and size.** As a PDF, the dummy takes one sheet, and a run sheet of 60 ads has every row whole across four. With 240 color ads and no way to gather, a change took under half a second.

I didn't try another browser, a real phone or printer, or a tab that still runs an older version.

## 2027-01-08, a second review, at 921f84d

I looked where the review above didn't: a fingertip's taps, a pen, the browser's own settings, tabs with older versions, and the gaps in Place the slip. It was all in Chromium, with touch and the pen emulated. I found three bugs, and none loses a booking. The code hasn't changed, so the bug above is still open.

### Bug 1: a tap on free space just above an ad is refused as an overlap

**Input.** Open the sample week on a 390 × 844 touch screen. Tap Bluebird Diner on the slip. Then tap page 2 in the middle of the empty inch directly above Lindqvist Hardware, at (240, 404). That ad's top edge is at 413.

**Right answer.** Bluebird Diner is stacked on it, at col 1–2, 4 in down. README.md says to "click or tap it and then its new place", and a mouse click on that part of the page does put it there.

**What it did.** It said "Bluebird Diner would overlap Lindqvist Hardware, so it's back on the slip." The same tap was refused for a 1 × 2 and a 2 × 2 ad, at 360, 390, 820 and 1180 px wide, with a touch 1, 12 or 20 px in radius. A tap half an inch higher usually works.

A gap of one inch can hardly be filled by tapping at all. Put Four Paws Vet on page 2 at col 1–2, 4 in down, book a 2 × 1 ad, and tap it into the gap above Lindqvist Hardware. Of 16 taps spread down the gap, 15 didn't place it. Dragging it there works.

### Bug 2: with the browser's font size at Large, the printed dummy breaks across two sheets

**Input.** Set Chromium's font size to Large, which is 20 px. Open the sample week, and print the dummy on letter or A4. I printed to a PDF.

**Right answer.** One sheet, with each ad in its place. README.md says that the dummy "takes one sheet of letter or A4", and it does at 16 px.

**What it did.** It took two sheets, cut through pages 5 to 8. On letter, those pages have no ads on the first sheet, so the back page looks empty. Their four ads are on the second sheet, out of place, and Hovland Market covers page 8's totals. It also takes two sheets of A4 at 17 px, and two of letter at 18 px.

### Bug 3: a drag by finger ignores the Keep that she has just typed

**Input.** Open the sample week on an 1180 × 820 touch screen. Tap page 5's Keep and type 55. With no Enter, rest a finger on Ridgeway Motors and drag it to the middle of page 5.

**Right answer.** Page 5 keeps 55, and the drop is refused. README.md says that leaving the field sets Keep, and that no page ever has less news than it keeps. That's what happens if she drags with a mouse, or taps the ad and then the page.

**What it did.** The drop was accepted, and page 5 showed News 42 beside Keep 55, with no warning. At her next tap, on the masthead, her 55 was refused: "Page 5 still keeps 0." So the ad stays and the Keep is lost. It's the same at 390 px.

### For the owner to decide

I saw each of these happen. README.md's rule for Place the slip allows the first.

- **Place the slip can fill the front page when it needn't.** In the sample week, choose "Put every ad back on the slip", and then Place the slip. The front page is left with 24 inches of news, and pages 2 to 7 with 45 or more each. With Hovland Market put on page 5 first, it leaves the front all 60, for the same $240. "How it works" says that it "spares the front page".
- **A pen has to rest on an ad before it drags,** as a finger does. A stroke that starts at once does nothing, and README.md mentions only the finger.
- **A Keep that's being typed isn't counted as work.** A reload drops it without asking. And if she picks up an ad, types a Keep and clicks a spot for the ad, the Keep is set but the ad stays on the slip, though the note had just offered that spot.
- **The run sheet has almost no room on a phone that's held sideways.** In a window 340 px tall it shows one row at a time, and at 300 px not even that.

### What held

- **Older versions,** built from d97a911 and b299683 with today's toolchain, in a tab beside this one. Both weeks opened as they were left, and the warning about the older tab came. The version just before Keep said "Not saved" and reset nothing, which is safer than README.md says.
- **Interrupted gestures:** Undo, a right click, a second finger and a canceled touch during a drag, and closing the Sold for menu by a click or a tap on a page.
- **Keys:** Undo and Redo after their button has gone or been disabled, the number pad, shifted digits and Caps Lock.
- **Paper and the run sheet:** printing with an ad in hand and a toast showing, 150 rows printed from a scrolled list, and sorting names with accents and small letters.
- **Dark mode and high contrast** are both readable.
- **Place the slip's cost.** With three Keeps and a large right-hand ad, it spent $240 more than it had to. The note gave the charge, and Gather then offered it back.

I didn't try another browser, or a real phone, pen or printer. I didn't repeat the random runs of the proved rules.
