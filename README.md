# Weekly Paper Ad Dummy

A page plan for the advertisements of *The Tamarack Courier*, an invented eight-page weekly. Drag ads from the booking slip onto the pages, and each page reports the column inches left for news. Pages print in pairs on one side of a sheet, so a color ad on page 2 stamps page 7 too.

It's written in Stet, and runs in the browser with no server. Stet's pages are experimental, and this one has only been tried in Chromium.

    stet run --watch                  # serves the page, and prints its address
    stet prove --thorough
    stet test --thorough --scripts

## Using it

A page is 5 columns by 12 inches. Pages 1 to 4 run along the top and 5 to 8 back along the bottom, so each is above or below its partner. The printer charges $240 for each color side.

- **Move an ad** by dragging it, or click or tap it and then its new place. A finger rests on an ad to drag it. From the keyboard, Enter picks it up, 1 to 8 choose a page, the arrows move it, and Enter puts it down. Escape leaves it where it was, and Delete sends it to the slip.
- **Ads snap to the rules.** One that hangs over the margin by less than a column or an inch is pulled in, and one that's further out is refused.
- **While you hold a color ad,** each side says what it would add to the charge, or save.
- **Gather** moves a side's color ads to sides that are already paid for, using the front page last. It's offered when it finds room for them all. It never shifts other ads, so you may find a saving that it doesn't.
- **Book an ad** on the slip. To cancel a booking, click the ad and then Cancel booking.
- **The run sheet** lists every booking and its position. It can be printed, and so can the dummy.

The dummy is saved in this browser. Undo lasts until the page is reloaded, or another tab changes the dummy.

## The rules

These are proved, for every dummy:

| Rule | Where, in site/src |
|-|-|
| No ad overlaps another or crosses the margin, so no space is sold twice. | grid, dummy |
| A move to a page succeeds exactly when the ad fits there. A refused move changes nothing, and a good one moves only that ad. | dummy |
| Moving ads, clearing the pages and gathering never lose or add a booking, or change its size or ink. Booking or canceling an ad leaves the others alone. | dummy, gathering |
| A side counts as color exactly when either of its pages holds a color ad. Both of its pages then print in color, and it's charged for once. | press |
| A page's room for news is the number of column inches that no ad covers. | news, news_proof |
| When Gather finds a way, just that side turns black and the charge falls by $240. Only that side's color ads move, and none goes to the slip. | gathering |

Every booking is on one page or on the slip, because its type has room for just one place.

A proof says nothing about a call that panics, or about what's drawn. These are only tested:

- Finding the spot that a drag, a click or a key means, and calling a gesture off.
- Drawing the ads, the stamps and the figures, and the words of the notes and the run sheet.
- The whole paper's inches and its list of color pages, the penciled depths, and the quotes for a held ad.
- Whether Gather finds room.
- Saving, Undo, two tabs at once, and refusing a save that breaks a rule.

The print layout has been looked at on a screen, and has no test.

## The code

The rules are in grid, booking, dummy, press, news, gathering, aiming and wording, which have no vars or views. desk holds the saved dummy, and hand holds the ad that's being moved, which drag, pick and keys steer. An ad keeps its place until a drop succeeds, so a bad drop has nothing to undo. Most other files are views, each beside its style sheet.

It uses Stet's look, icons, dialog, menus, toasts, tooltips, shortcuts, extra/undo, extra/data_table and extra/sortable/dragging. These parts were left:

- extra/sortable's lists put rows in order, but an ad goes to a position on a grid.
- extra/panes, extra/zoomable and tabs would crowd or hide pages, and a partner's stamp should be in sight as it lands.
- combobox is for picking by typing, and the booking form's short lists suit a plain select.
