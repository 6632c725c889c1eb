# The Long Way Home

A puzzle in a web page. Tansy knows where the blackberries grow, and won't tell. But she always
walks home by the way that *feels* shortest, and each handful of berries makes a lane feel a minute
shorter.

1. Press a place to start her there, press up to three lanes to close their gates, and send her home.
2. The notebook crosses out every way of hiding the berries that would have sent her elsewhere, and
   shows the limits that are left on each lane. If you're stuck, ask Gran.
3. Before the afternoons run out, plan one walk that ends at home in time and fills the basket.

There are three villages. Games are kept in the browser, and an address such as
`?village=2&puzzle=43` opens the same puzzle for anyone. Tab, Enter and Space work on the map.

It's written in Stet, whose pages are experimental, and has been tried only in Chromium.

    stet run --watch    # serves it at http://127.0.0.1:8080, and needs Node 22.15 or later
    stet test
    stet prove
    stet release        # writes the site to site/dist

## The rules that it keeps

These are proved, for any village and any afternoons:

- **Every lane feels a positive whole number of minutes long.** That's a rule of the type, which is
  checked as the page runs wherever it isn't proved.
- **She takes a cheapest open route.** No other open route feels shorter, however it wanders.
- **She breaks ties in one fixed way.** Where two such routes part, she takes the lane with the lower
  number. That this leads to the place that's first in the alphabet is only tested, for each village.
- **Gates never cut her off.** Every place always has an open way home. A set of gates is refused
  just when it would cut a place off or has more than three, and a refusal changes nothing.
- **The notebook's limits always include each lane's true felt length,** on every page of the diary.
  They're also no wider than the hidings that are left require. Turning them into handfuls and
  percentages is only tested.
- **A walk that the notebook was sure of fills the basket.** A step never repeats a lane or takes
  the walk over its time. Adding up a walk's berries and minutes is only tested.

These are only tested:

- The notebook begins with every possible hiding, once each. In the smallest village, her routes and
  the crossing out are also compared with a slow model.
- A puzzle can be won without guessing. As each is dealt or opened, the page plays it by Gran's
  advice, and turns it down unless she's sure of a full basket with three afternoons to spare.
- The forecast, the rosettes, saving, and all that the page draws and says. Page tests read these
  back, and compare them with answers that were worked out by hand.

## Where the brief was silent

- Each patch has a hedged lane to itself, and the player is told their sizes. Roads have no berries.
- No place may be cut off, even one where she isn't, so that she can be moved at any time.
- An afternoon whose result the notebook already knows can't be spent.
- The picking walk starts anywhere, and all the gates are open for it. There's only one, and a guess
  is allowed after a warning.
- A lane's chance is its share of the hidings that are left. It doesn't allow for the puzzles that
  are never dealt, which are those that are unfair or too easy.
- The browser keeps each village's ten latest games, and its best result. Gates that haven't been
  tried and a walk that's half drawn are lost on a reload.

## The code

It's all in site/src.

- rules/ has the game, with no vars or views. Start with choice.stet, which says what a cheapest
  route is, and then plan.stet, notebook.stet and game.stet. The villages are in levels.stet. A
  puzzle's number is its hiding's place in a list, so changing a village changes its old links.
- play.stet, outing.stet and library.stet have the page's state, and words.stet has its sentences.
- map/ draws the village in SVG, and panels/ has the views around it.

It uses Stet's look, data table, tabs, dialogs, toasts, tooltips and icons. It leaves out
extra/zoomable, since a double click there zooms, and here it's a gate that's closed and opened
again. The map fits a phone, and the browser's own pinch still works. It has no shortcuts, so it
doesn't use that widget. A refused move is explained above the map and not in a toast, so that the
next press clears it.
