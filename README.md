# Weekly Paper Ad Dummy

A page plan for the advertisements of *The Tamarack Courier*, an invented eight-page weekly. Drag ads from the booking slip onto the pages, and each page reports the column inches left for news. Pages print in pairs on one side of a sheet, so a color ad on page 2 stamps page 7 too.

It's written in Stet, and runs in the browser with no server. Stet's pages are experimental, and this one has only been tried in Chromium.

    stet run --watch                  # serves the page, and prints its address
    stet prove --thorough
    stet test --thorough --scripts

## Using it

A page is 5 columns by 12 inches. Pages 1 to 4 run along the top and 5 to 8 back along the bottom, so each is above or below its partner. The printer charges $240 for each color side.

- **Move an ad** by dragging it, or click or tap it and then its new place on a page, or Back to the slip. A finger or a pen rests on an ad to drag it. With an ad in hand, a tap on a page does what a click at that point does, and with none, a near miss may pick one up. From the keyboard, Enter picks it up, 1 to 8 choose a page, the arrows move it, and Enter puts it down. Escape leaves it where it was, and Delete sends it to the slip. The mouse takes over the aim only when you move it or click.
- **Ads snap to the rules.** One that hangs over the margin by less than a column or an inch is pulled in, and one that's further out is refused.
- **An ad is sold for** anywhere, a right-hand page (1, 3, 5 or 7) or one page. Any other page is dimmed while you hold the ad, and refuses it, with this reason before any other. You choose when you book it, or later with the ad picked up, by the Sold for button or the S key. A change puts the ad down, and sends it to the slip if its page is ruled out. The slip, the tooltip and the run sheet give a sold position, and on a page the ad has a pin.
- **Keep** is the column inches that a page keeps for news: a whole number from 0 to its present news. Enter or leaving the field sets it, and Escape takes back what you typed. Anything but such a number, even a blank, is refused. Taking hold of an ad, by any means, counts as leaving the field, and so does ending a drag. Setting a Keep leaves a picked ad where it was. A drop that would leave less news is refused, with this reason after any other. A click on Keep isn't a drop. The figures outlast clearing the pages and beginning a week with no bookings. Bringing back the sample week clears them, and asks first only if there are bookings.
- **While you hold a color ad,** each side says what it would add to the charge, or save, unless both of its pages are dimmed.
- **Place the slip** takes the waiting ads one at a time: those sold for one page, then right-hand ones, then the rest, and within each group color before black, then wider, then deeper, then earlier on the slip. On each page it considers the lowest free spot that's nearest the outside edge. Of the pages that would take the ad, it prefers a side that's color by then (for a color ad), then any but the front, then a spot with no open space directly under the ad, then the most news beyond the Keep, then the higher number. An ad that no page takes stays on the slip. It never goes back on a choice, so you may find an arrangement that fits more ads or costs less.
- **Gather** moves a side's color ads to sides that are already paid for, using the front page last. It's offered when it finds room for them all, where room is a spot that would take the drop, so it obeys sold positions and Keep. It never shifts other ads, and with three or more to move it gives up after 480 retries, so you may find a saving that it doesn't, more often when the Keep figures are tight. It says nothing when it gives up, and just makes no offer.
- **An ad's words** break only at a space or a hyphen. Its name comes first, with its size if it's at least 2 inches deep, columns first, as "2×3". Its slogan and picture are each whole or left out. A name that doesn't fit is set smaller, down to about 7 points on paper, and then shortened with "…". Its tooltip and the run sheet keep it whole. In an ad that's 1 inch deep, a pin takes some of the name's room.
- **Book an ad** on the slip. A name can have 40 characters, and so can a slogan. A letter with its accent counts as one, as does an emoji, and spaces at the ends don't count. If either is longer, the form keeps it all, says which it is, and can't be saved until you shorten it. That goes for Change booking too. To cancel a booking, click the ad and then Cancel booking.
- **Change booking,** or the C key, puts a picked ad down where it was and opens its details in the booking form. A placed ad grows or shrinks from its bottom outside corner, and one on the slip keeps its turn. A change is one step of Undo, and closing the form or saving it as it was is none. A blank name can't be saved.
- **A changed ad that its page won't take** goes to the slip with its new details, as it does when Sold for rules its page out. That happens if it would cross the margin, overlap another ad or leave less news than the page keeps. The form warns you and says why before you save, and so does the note afterward. No other spot is tried, and no other ad is shifted. The change isn't refused, since the advertiser has ordered it either way.
- **The run sheet** lists every booking and its position, and under Sold for is blank for an ad that can go anywhere. It can be printed, and so can the dummy, which takes one sheet of letter or A4, shows each Keep above 0, and says how many ads are still on the slip, if any. On the printed run sheet, only a name may wrap. Printing leaves a held ad where it was. Paper shows no focus ring or mark of the mouse, and only the screen follows the browser's font size.

The dummy is saved in this browser, and a change that was saved two seconds before a crash outlasts it. After a crash the page may show an earlier week for a moment, and then says that it has brought your changes back. They replace anything that's done in that moment. Undo lasts until the page is reloaded, or another tab changes the dummy. The browser asks before you leave work that isn't saved, a booking that you're typing, or one that you've altered in the form. If another tab changes or cancels a booking while you have it in the form, the form says so, and can't be saved.

- **A week that an older version of the page saved** opens as you left it, and your first change moves it to where older versions don't look. A tab that still has an older version then shows the sample week, and should be reloaded. What's saved there afterward doesn't reach the dummy, and an open tab of this version says so.
- **The version just before positions and Keep** saves in the same place as this one, and doesn't know them. A change in a tab that still has it resets them all to Anywhere and 0, so reload such tabs after the update.
- **If the browser's storage is full,** you can go on working. A warning appears, and the note above the pages begins "Not saved" until a change is saved. If another tab saves meanwhile, its dummy is the one that's kept. This tab then can't save until it's reloaded, and says so, and you have to redo its changes.
- **If the save can't be read,** or breaks a rule, the page says so and opens the sample week. Your next change copies the old text to the storage key `dummy.unread`, in Stet's `:unsent` area, from which only a programmer can recover it. If it's damaged while the page is open, your week stays, and is marked "Not saved" until your next change.

## The rules

These must always hold:

- An ad goes only where you aimed it, by keys, mouse or finger.
- No drop is accepted against a Keep that you have typed and the page would have taken.
- A booking is saved with all the words that you gave it, or not at all.
- No ad is ever on a page that it wasn't sold for, and no page ever has less news than it keeps. A save that breaks either rule can't be read, and one from before these rules opens with Anywhere and 0 throughout.
- Place the slip never moves a placed ad, and leaves one waiting only if no page would take it. It turns a side color only for an ad that no side already in color would take.
- Changing a booking never adds or loses one, and leaves every other ad as it was. Changing only an ad's name, slogan, trade or ink never moves it.

These are proved, for every dummy. The proofs cover what's worked out once the page knows what you asked for. They don't cover which ad and spot a drag, a click or a key chooses, what's drawn, the words of the notes, saving, or Undo.

| Rule | Where, in site/src |
|-|-|
| No ad overlaps another or crosses the margin, so no space is sold twice. | grid, dummy |
| No ad is on a page that it wasn't sold for, and no page has less news than it keeps. | booking, dummy, news |
| A move to a page succeeds exactly when the ad was sold for it, fits there, and leaves the news that the page keeps. With Anywhere and a Keep of 0, fitting is enough. A refused move changes nothing, and a good one moves only that ad. | dummy, news_proof |
| The reason that's found for refusing a move is true, with the sold position first and Keep last. That the move passes this reason on to you is only tested. | dummy |
| A page's Keep can be set to just the numbers from 0 to its news, which changes nothing else. Booking, canceling, moving, clearing the pages, gathering, placing the slip and beginning a week with no bookings leave each Keep as it was. | dummy, gathering, placing |
| Changing what an ad is sold for sends it to the slip exactly when its page is ruled out, and changes nothing else. | dummy |
| Changing a booking gives that ad just the new details. It never adds or loses one, and leaves their order, every other ad and each Keep as they were. An ad on the slip stays there. | dummy |
| A changed ad stays on its page, with the same foot and outside edge, if it's still sold for that page, fits there, and leaves the news that the page keeps. Otherwise it goes to the slip, with a true reason. | dummy |
| Changing only an ad's name, slogan, trade or ink never moves it. A change that makes it no wider and no deeper, and keeps its sold position, never costs it its page. | dummy |
| Moving ads, clearing the pages, gathering and placing the slip never lose or add a booking, or change its size, ink or sold position. Booking or canceling an ad leaves the others alone. | dummy, gathering, placing |
| A side counts as color exactly when either of its pages holds a color ad. Both of its pages then print in color, and it's charged for once. | press |
| The list of color pages has just the pages that hold a color ad and their partners, once each and in order. The charge is for just those pages. | press |
| For a held color ad, the amount that a side would add or save is just what the charge changes by, wherever on that side the ad lands. That doesn't mean that there's room. | press |
| A page's room for news is the number of column inches that no ad covers, and its ad inches are the rest. | news, news_proof |
| The paper's ad inches are the booked sizes of the ads on its pages, and its news inches are the rest of its 480. The ads' share is rounded to the nearest percent. | news, news_proof |
| When Gather and Place the slip look for room on a page, they find every spot that would take the ad, and no others. | aiming |
| When Gather finds a way, just that side turns black and the charge falls by $240. Only that side's color ads move, and none goes to the slip. | gathering |
| If a side has one or two color ads, Gather finds a way whenever the other color sides would take them, around the ads that are there and obeying sold positions and Keep. | gathering, gathering_proof |
| With three or more, Gather may give up though there's a way, but only after it has tried an arrangement that left one of them no room. So it always finds a way if each would have room wherever the others went. How long it keeps trying isn't proved. | gathering, gathering_proof |
| Place the slip never moves a placed ad, and no page would take an ad that it leaves waiting. | placing, placing_proof |
| Place the slip turns a side color only for an ad that no side already in color would take. When it's done, each side that it turned has a color ad that fits on no side that was color before you pressed it. Another arrangement may still cost less. | placing, placing_proof |
| None of these stops with an internal error: booking or moving an ad, changing its booking or sold position, setting a Keep, Place the slip, Gather, and working out the stamps, charges and figures. That Gather's search doesn't go too deep for the browser is only tested, on the fullest side. | dummy, placing, gathering, press, news |

Every booking is on one page or on the slip, because its type has room for just one place.

Only the last row rules out an internal error (a panic), and only for the jobs that it lists. The proofs about Place the slip also assume that some unproved code in Stet's library works as it says.

A save is checked at run time, as it's read, for ads that overlap, cross the margin or have an impossible size or page, for an ad on a page that it wasn't sold for, for a Keep that's below 0 or above its page's news, and for a `next_id` that can go no higher.

These are only tested:

- **What's drawn.** proofreading.tests measures the ads on the screen. It checks that each booking shows once, at its size, in its ink and with a pin if it has a sold position, and that the stamps, the penciled depths and the totals agree with those ads. That's done during random use, for every size of ad, and on paper.
- **How an ad's words are set.** test/lettering.mjs measures each letter of awkward names in every size of ad, with a pin and without, in two windows and on paper. The fitting goes by a table of the widths of Times and Arial Narrow, and was measured with their Liberation twins. It takes letters of other scripts to be wide, so it may shorten such a name early.
- **What a gesture does.** gestures.tests makes four fixed runs of random drags, clicks, keys and buttons, and proofreads the page against a plain list after each one. resting_mouse.tests compares the keys under a still mouse with the keys and no mouse. test/taps.mjs compares taps with clicks all round the controls on and beside two sides. A drag by finger is only tested by examples, and keeping the outline in sight only with a small ad.
- **Which way Gather chooses,** and that it goes on trying after it has met an ad with no room, when there are three or more. It's compared with a plain version that tries every arrangement.
- **The order in which Place the slip takes the ads, and which spot it chooses,** beyond the rule about color. It's compared with a plain version. test/speed.mjs checks that six kinds of week with sixty ads each take under a second.
- **The limit on a name and a slogan,** in both forms. long_words.tests draws words on each side of it. A save isn't held to the limit as it's read.
- **The form for changing a booking:** that it shows the ad's details and saves what's typed, its warnings, that a blank name is refused, that saving it as it was adds no step, and when the browser asks before you leave.
- **Which pages are dimmed,** which sides say what a held ad would cost, and reading what's typed in Keep. typed_keep.tests checks that a figure with no Enter is set before a drop, for each way of moving an ad.
- **Printing** the dummy and the run sheet. Most of the tests turn on the print styles. test/paper.mjs also prints to PDF, at font sizes from 9 to 24 px, and looks for marks of the focus and the mouse. Neither the Print buttons nor where the run sheet breaks between sheets is covered.
- **Saving,** full storage, unreadable saves, Undo, and two tabs at once. saving.tests draws runs of these, and checks that no saved booking is lost unasked, and that a tab says when it has unsaved work.
- **Crashes, and older saves.** test/crash.mjs kills a real Chromium two seconds after a booking, and after the first change to an older save. For the other buttons, saving.tests undoes the storage that a crash can. A power cut hasn't been tried.
- **The words** of the notes and the run sheet.

## The code

The rules are in grid, booking, dummy, press, news, gathering, placing, aiming, wording, typesetting and ad_layout, which have no vars or views. desk holds the saved dummy, and hand holds the ad that's being moved, which drag, pick and keys steer. mouse and taps sort out what she did from what the browser reports. An ad keeps its place until a drop succeeds, so a bad drop has nothing to undo. Most other files are views, each beside its style sheet.

It uses Stet's look, icons, dialog, menus, toasts, tooltips, shortcuts, extra/undo, extra/data_table and extra/sortable/dragging. These parts were left:

- extra/sortable's lists put rows in order, but an ad goes to a position on a grid.
- extra/panes, extra/zoomable and tabs would crowd or hide pages, and a partner's stamp should be in sight as it lands.
- combobox is for picking by typing, and the booking form's short lists suit a plain select.
