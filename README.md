# Weekly Paper Ad Dummy

This web page lets a production editor fit the week's ads into *The Tamarack Courier*, an invented eight-page newspaper. It shows how much room is left for news, and which pages must print in color.

- The **dummy** is the plan of the eight pages, with each ad drawn where it will run.
- The **slip** lists the ads that are booked and aren't on a page yet.
- A **side** is one side of a printed sheet, and has two pages: 1 and 8, 2 and 7, 3 and 6, or 4 and 5. A color ad on either page makes both print in color, and the printer charges $240 for that side.
- A **column inch** is a space one column wide and one inch deep. A page is 5 columns by 12 inches, so it has 60, and those that ads don't take are left for news.

## Try it

Run this here, and open the address that it prints.

    stet run --watch

The page opens with a sample week, which has ten ads on the slip and a color charge of $480. A side's pages are drawn one above the other.

1. Click **Bluebird Diner** on the slip, and press 2 and then Enter. The note above the pages says "Bluebird Diner to page 2, col 3–4, 8 in down, leaves 44 for news. Pages 2 and 7 turn color: +$240." Page 7 is stamped too, and the charge is $720.
2. Press **Gather** on side 2 + 7, which moves its color ads to sides that you already pay for. The note says "Moved Bluebird Diner to page 8. Pages 2 and 7 turn black: −$240."
3. Press **Place the slip**. The note says "Placed 9 ads." The paper has 314 column inches for news, and the charge is $480.

You can also drag any ad to a page, and Undo takes back a change. For your own week, choose **Start over** and "Begin a week with no bookings", and then **Book an ad**. You can sell an ad for a certain page (**Sold for**), and have a page keep some room for news (**Keep**). Your work is saved in this browser, and there is no server.

## What is proved, and what is only tested

The page is written in Stet, whose compiler proves that, for every dummy, ads never overlap or cross the margin, moving them loses no booking, and Sold for and Keep are obeyed. The room for news, the color pages and the charge are proved right too.

The proofs begin once the page knows what you asked for. Which ad and spot a drag, a click or a key chooses is only tested, and so are what's drawn and printed, the words of the notes, saving and Undo. Stet's pages are experimental, and this one has only been tried in Chromium.

## The rules that must always hold

These are proved, in the named files of site/src.

| Rule | Where |
|-|-|
| Every booking is either on one page or on the slip, since its type holds just one place. No ad overlaps another or crosses the margin. | grid, dummy |
| No ad is on a page that it wasn't sold for, and no page has less news than it keeps. | booking, dummy, news |
| Ads keep their booked size. Moving them, clearing the pages, Gather and Place the slip never lose, add or change a booking. Booking or canceling an ad leaves the others alone. | dummy, gathering, placing |
| A move to a page succeeds exactly when the ad was sold for it, fits there, and leaves the news that the page keeps. With Anywhere and a Keep of 0, fitting is enough. A bad drop leaves everything where it was, and a good one moves only that ad. | dummy, keep_proof |
| The reason that's found for refusing a move is true, with the sold position first and Keep last. That the move passes it on to you is only tested. | dummy |
| A side counts as color exactly when either of its pages holds a color ad. Both pages then print in color, and the side is charged for once. Just those pages are listed, once each and in order. | press |
| What a held color ad is reckoned to add or save on a side is just what the charge changes by, if it lands there. There may not be room. | press |
| A page's news is the column inches that no ad covers, and its ad inches are the rest. The paper's ad inches are the booked sizes of its placed ads, its news is the rest of 480, and the ads' share is rounded to the nearest percent. | news, news_proof |
| A Keep can be set to just the whole numbers from 0 to its page's news, which changes nothing else. Booking, changing, moving or canceling ads alters no Keep, and nor does beginning a week with no bookings. | dummy, gathering, placing |
| Changing what an ad is sold for sends it to the slip exactly when its page is ruled out, and changes nothing else. | dummy |
| Changing a booking gives that ad just the new details. It never adds or loses one, and leaves their order and every other ad as they were. | dummy |
| A changed ad that's on the slip stays there. One on a page stays, with the same foot and outside edge, if the page would still take it there, and otherwise goes to the slip, for a true reason. | dummy |
| Changing only an ad's name, slogan, trade or ink never moves it. A change that makes it no wider and no deeper, and keeps its sold position, never costs it its page. | dummy |
| On each page that they search, Gather and Place the slip find just the spots that would take the ad. | aiming |
| When Gather finds a way, just that side turns black and the charge falls by $240. Only that side's color ads move, each to a side that was already paid for. With one or two to move, it finds a way whenever the paid sides, as they stand, would take them. With more, it may give up though there's a way, but only after trying an arrangement that left one of them no room. | gathering, gathering_proof |
| Place the slip never moves a placed ad, and no page would take an ad that it leaves waiting. It turns a side color only for an ad that no side already in color would take. When it's done, each side that it turned has a color ad that fits on no side that was color before. | placing, placing_proof |
| None of these stops with an internal error: booking or moving an ad, changing its booking or sold position, setting a Keep, Place the slip, Gather, and working out the stamps, charges and figures. That Gather doesn't recurse too deeply is only tested. | dummy, placing, gathering, press, news |

Only the last row rules out an internal error. The proofs also assume that some unproved code in Stet's library works as it says.

These are only tested.

| Rule | How |
|-|-|
| An ad goes only where you aimed it, by keys, mouse or finger. | gestures.tests checks four random runs against a plain list, resting_mouse.tests compares a still mouse with none, and test/taps.mjs compares taps with clicks. A drag by finger has only examples. |
| No drop is accepted against a Keep that you have typed and the page would have taken. | typed_keep.tests tries each way of moving an ad. |
| A booking is saved with all the words that you gave it, or not at all. | long_words.tests draws words on each side of the limit, for both forms. |

## The other rules and limits

### Moving an ad

- Drag an ad, or click or tap it and then its new place on a page, or Back to the slip. A finger or a pen has to rest on an ad to drag it. With an ad in hand, a tap on a page does what a click there does, and with none, a near miss may pick one up.
- Enter picks an ad up, 1 to 8 choose a page, the arrows move it, and Enter puts it down. Escape leaves it where it was, and Delete or Backspace sends it to the slip. The mouse takes over the aim only when you move it or click.
- Ads snap to the ruled lines. One that hangs over the margin by less than a column or an inch is pulled in, and one that's further out is refused.
- While you hold an ad, the pages that it wasn't sold for are dimmed. If it's in color, each side says what it would add or save, unless both of its pages are dimmed.

### Bookings

- A name can have 40 characters, and so can a slogan. A letter with its accent counts as one, as does an emoji, and spaces at the ends don't count. If either is longer, the form keeps it all, says which it is, and can't be saved. Nor can a blank name. A saved week isn't held to the limit as it's read.
- With an ad picked up, **Cancel booking** cancels it, and **Change booking** or the C key puts it down where it was and opens its details. A change is one step of Undo, and closing the form or saving it as it was is none.
- A change that the ad's page won't take isn't refused, and no other spot is tried. The form warns you why, and so does the note afterward.
- An ad is **sold for** anywhere, a right-hand page (1, 3, 5 or 7) or one page. Choose when you book it, or pick it up and press Sold for or S. A change puts it down. The slip, the tooltip and the run sheet give a sold position, and on a page the ad has a pin.

### Keep

- Enter or leaving the field sets a Keep, and Escape takes back what you typed. A blank is refused, like anything else that can't be a Keep. Taking hold of an ad counts as leaving the field, and so does ending a drag.
- Setting a Keep leaves a picked ad where it was, and a click on Keep isn't a drop.
- Bringing back the sample week clears every Keep, and asks first only if there are bookings.

### Place the slip and Gather

- **Place the slip** takes the ads sold for one page, then right-hand ones, then the rest. Within each group it takes color before black, then wider, then deeper, then earlier on the slip.
- On each page it considers the lowest clear spot that's nearest the outside edge. Of the pages that would take the ad, it prefers a side that's color by then (for a color ad), then any but the front, then a spot with no open space directly under the ad, then the most news beyond the Keep, then the higher number. It never reconsiders, so another arrangement may fit more ads, cost less or spare the front page.
- **Gather** uses the front page last, and is offered only when it finds room for all of a side's color ads. With three or more it silently gives up after 480 retries. It never shifts other ads either, so you may find a saving that it doesn't, more often when Keep is tight.

### What's drawn and printed

- An ad's words break only at a space or a hyphen. Its name comes first, with its size, as "2×3" with columns first, if it's at least 2 inches deep. In a shallower ad, a pin takes some of the name's room. Its slogan and picture are each whole or left out.
- A name that doesn't fit is set smaller, down to about 7 points on paper, and then shortened with "…". The tooltip and the run sheet keep it whole. The fitting goes by Times and Arial Narrow, so it may shorten a name in another script early.
- The **run sheet** lists every booking and its position, with Sold for blank for an ad that can go anywhere. It opens in page order. On paper, only a name may wrap. It's cramped on a phone held sideways.
- The printed dummy takes one sheet of letter or A4, shows each Keep above 0, and says how many ads are still on the slip, if any. Printing leaves a held ad where it was. Paper shows no focus ring or mark of the mouse, and only the screen follows the browser's font size.

### Saving

- Undo lasts until the page is reloaded, or another tab changes the dummy. If another tab changes or cancels a booking that you have in the form, the form says so, and can't be saved.
- The browser asks before you leave unsaved work, or a booking that you're typing or have altered, but not a half-typed Keep.
- A change that was saved two seconds before a **crash** outlasts it. An earlier week may show for a moment, until the page says that your changes are back. They replace anything done in that moment.
- If **storage is full,** you can go on working. A warning appears, and the note begins "Not saved" until a change is saved. If another tab saves meanwhile, its dummy is kept. This tab then says that it can't save, and you have to reload it and redo its changes.
- A save is checked on every read. It **can't be read** if its ads overlap, cross the margin or have an impossible size or page, if it breaks Sold for or Keep, or if its `next_id` can go no higher. The page then says so and opens the sample week. Your next change copies the old text to `dummy.unread` in Stet's `:unsent` storage, where only a programmer can recover it. If the save is damaged while the page is open, your week stays, marked "Not saved" until your next change.
- A week that an **older version** of the page saved opens as you left it, with Anywhere and a Keep of 0 throughout if it had neither. Your first change moves it to where older versions don't look. A tab that still has one then shows the sample week, and should be reloaded. What's saved there afterward doesn't reach the dummy, and an open tab of this version says so.
- The version just before Sold for and Keep saves in the same place as this one. A change in a tab that still has it resets them all, so reload such tabs too.

## How the rest is tested

    stet prove --thorough
    stet test --thorough --scripts

The other rules are only tested, mostly by examples. These checks go further.

- proofreading.tests measures the ads on the screen, and checks the stamps, pins, depths and totals against them, on paper too. Keeping the outline in sight is only tried with a small ad.
- The choices of Gather and Place the slip are compared with slow versions in plain.tests. test/speed.mjs checks that six kinds of week with sixty ads each take under a second.
- test/lettering.mjs measures awkward names in every size of ad, in Liberation fonts. test/paper.mjs prints to PDF at font sizes from 9 to 24 px. The Print buttons and the run sheet's page breaks aren't tested.
- saving.tests draws runs of two tabs, full storage, damaged saves and Undo, and checks that no saved booking is lost unasked, and no unsaved work goes unannounced. test/crash.mjs kills a real Chromium after two kinds of change. Other crashes are simulated, and a power cut hasn't been tried.

## The code

The code is in site/src, where no files import each other in a circle.

- **The rules** have no vars or views. They are grid, booking, dummy, press, news, aiming, gathering, placing and sample, with lemmas in the `_proof` files. typesetting and ad_layout fit an ad's words, and wording has every note, toast and warning.
- **The week** is in desk, with her changes and Undo. saving keeps it in the browser, and deals with older saves, crashes and other tabs.
- **Her input** goes to hand, which holds the ad that's being moved, and lets go when the dummy changes. drag and pick steer it. clicks and keys say what a click, a tap or a key means, after mouse, taps and measure have sorted out what the browser reports. typed_keep has a Keep that isn't entered yet, and editing opens the booking form.
- **The views** are the other files, which app puts together.

Tests build weeks with helpers.tests, open tabs with tab_helpers.tests, and use them with page_helpers.tests. The spec functions, plain.tests and proofreading.tests repeat the rules on purpose, so keep them apart from the code that they check.

The page uses Stet's look, icons, dialog, menus, toasts, tooltips, shortcuts, extra/undo, extra/data_table and extra/sortable/dragging. These parts were left:

- extra/sortable's lists put rows in order, but an ad goes to a position on a grid.
- extra/panes, extra/zoomable and tabs would crowd or hide pages, and a partner's stamp should be in sight as it lands.
- combobox is for picking by typing, and the booking form's short lists suit a plain select.
