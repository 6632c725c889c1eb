# The Long Way Home

A puzzle in a web page. Tansy knows where the blackberries grow, and won't tell. But she always
walks home by the way that *feels* shortest, and each handful of berries makes a lane feel a minute
shorter.

1. Press a place to start her there, press up to three lanes to close their gates, and send her home.
2. The notebook crosses out every way of hiding the berries that would have sent her elsewhere, and
   shows the limits that are left on each lane. If you're stuck, ask Gran.
3. Before the afternoons run out, plan one walk that ends at home in time and fills the basket.

If you have a hunch, pencil it in on the notebook's Patches tab. The notebook says how it stands, and
the map and the forecast say which afternoons would settle it. To learn to set a better
afternoon, turn back through the diary and ask what Gran would have tried.

There are three villages. Games are kept in the browser, and the address, such as
`?village=2&code=f75b068a`, opens the same puzzle for anyone. "Your games" leads back to a village's
other games. Tab, Enter and Space work on the map.

It's written in Stet, whose pages are experimental, and has been tried only in Chromium.

    stet run --watch       # serves it at http://127.0.0.1:8080, and needs Node 22.15 or later
    stet test --scripts    # the scripts need Node and Chromium
    stet prove
    stet release           # writes the site to site/dist

## The rules that it keeps

These are proved, for any village and any afternoons. The proofs are about the code in rules/, and
say nothing of a call that panics or never ends. They don't cover the page itself. So it's only
tested that the page asks the rules about the plan and the afternoon that it shows, draws their
answers, and saves a game as it's opened and after each move.

- **Every lane feels a positive whole number of minutes long.** Wherever that isn't proved, it's
  checked as the page runs.
- **She takes a cheapest open route.** No other open route feels shorter, however it wanders.
- **She breaks ties in one fixed way.** Where two such routes part, she takes the lane that the
  village lists first. That this leads to the place that's first in the alphabet is only tested.
- **Gates never cut her off.** Every place always has an open way home. A set of gates is refused
  just when it would cut a place off or has more than three. A refusal changes nothing, and a place
  that it names would really be cut off. A closed gate can always be opened.
- **A change to a plan changes nothing else.** Swinging a gate leaves the others and her start alone,
  moving her leaves the gates alone, and opening them all leaves her where she is.
- **The notebook's limits always include each lane's true felt length,** in minutes and in handfuls,
  on every page of the diary. After the picking, they're exact. The notebook crosses out just the
  hidings (ways of hiding the berries) that would have sent her another way. Its limits are no wider
  than the rest require, and a chance is 0% or 100% only when that's certain. That it begins with
  every possible hiding is only tested, as is rounding the other chances.
- **Tansy won't tell.** Two games in which she went the same ways have the same notebook, diary,
  forecast, advice from Gran and outlook for a walk, wherever their berries are. Until the picking, a
  hunch stands the same in both. So do their rows in Your games, unless Gran helped in just one. The
  puzzle's number and how many afternoons Gran needs do depend on the berries, and it's only tested
  that the page gives nothing away by them before the picking.
- **The forecast lists each way that she might go,** from every place, once, with the number of
  hidings that send her along it.
- **A hunch that's called certain is true, and one that's ruled out is false.** After the picking,
  it's one or the other. Until then, and on every page of the diary, it's called certain just when
  every hiding that's left fits, and its figures are exact. If it's ruled out there, the afternoon
  that's named is the first after which no hiding fitted.
- **An afternoon that will settle a hunch always does,** and one that can't never does. It's *will*
  just when every way that she might go settles it, and *can't* just when none does. Each way's
  number of hidings that fit is exact.
- **A patch's list has just the lanes where it could lie** if the other pencilled patches are right,
  and the lane where it's pencilled. Each has its true count, and the largest is first. A press
  pencils, moves or rubs out that patch alone. That a lane is listed once, and that ties go by name,
  are only tested.
- **A picking walk's lanes join its places in order,** with no lane twice, and within the village's
  time. A lane is refused only if it would break one of those rules, and for the reason that's given.
- **The picking gathers just what its lanes hold.** It's called sure just when it fills the basket in
  every hiding that's left, and then it does fill it. The rosettes follow from that, from the number
  of afternoons and from whether Gran helped.
- **No picking walk is overlooked.** "You know enough to fill the basket!" and the walk that would
  have filled it come from a list that has every allowed walk, and no other, with the shortest first.
  Searching that list is only tested.
- **Ask Gran counts as her help just when she gives advice.** It leaves the diary and the notebook as
  they were. package.stet lets the page mark a game as helped only by asking her, in this way or the
  next, or by opening a save.
- **What Gran would have tried is what Ask Gran would have given on that afternoon,** whatever has
  been learned since, and wherever the berries are. It's called the same just when it has the
  player's start and gates. Otherwise each figure is exactly the most hidings that the setup could
  have left. Asking changes nothing at all in a finished game. In any other, it counts as her help
  just when she names a setup, and changes nothing else.
- **The berries never move while a game is open.** It has no more afternoons than its village allows,
  and one picking, after which she isn't watched again.

The rules for saves are only partly proved. **It's only tested that a game comes back as it was
left,** after a reload or in another tab, with the same berries, afternoons, help from Gran and
picking. The next two rules are proved for the save that's made on opening a game and after each
move. For the one that's made on leaving a game, they're mostly only tested.

- **A save never undoes a picking, or gives afternoons back to a game that's under way,** unless the
  save that it replaces is damaged. A new game is always accepted, and so is a further afternoon or a
  picking in a game that isn't finished. The browser may still refuse to store it, and then the page
  says so.
- **A game is dropped only to make room in a village that has ten.** One that isn't begun goes first,
  then a finished one, and then one that's under way. The game that's being saved never goes. That
  the oldest of its kind goes, and that a village keeps no more than ten, are only tested. A dropped
  game's puzzle can be begun again.

These are checked each time, as the page runs:

- **A puzzle can be won without guessing.** As each is dealt or opened, the page plays it by Gran's
  advice, and turns it down unless she's sure of a full basket with three afternoons to spare. It's
  proved that a puzzle which passes can be won in her number of afternoons. That some do pass, and
  that her number is the first afternoon on which her advice is enough, are only tested.
- **The walk that ends a game gets home in time, by that village's lanes.** The game checks that as
  it's handed the walk, and the check is proved to be exact. It also checks that each plan is for its
  own village, and that there's an afternoon left. Failing either would be a bug, so it panics.

These are only tested:

- All three villages are compared with a slow model: every hiding and every picking walk, and for
  sample games her routes, the forecast, the crossing out, the handfuls, Gran's number, the patches'
  lists, how a hunch stands and the figures for what Gran would have tried. Will, might and can't are
  compared in the two smaller villages.
- Old links and saves keep their meaning. Each village's places and lanes are pinned, and so are the
  berries behind every number. Which puzzles are fair is pinned for all of the smallest village, and
  for a sample of the others.
- Every hiding's code is pinned, and leads back to it. With a village's codes sorted, forwards or
  backwards, at most a quarter of the neighbours have a patch of the same size on the same lane.
- The page keeps the secret. In each village, two puzzles that send her the same ways are played side
  by side until the picking. test/secrecy.mjs compares all of their HTML after each press, in
  Chromium. That includes Your games, and a hunch that's right in just one of them. It sees her walk
  only at its start and its end.
- A hunch changes nothing else. A game is never told of it, and one is played with and without.
- A hunch is saved, shared between tabs, fixed by the picking and dropped if it's damaged, even in a
  tab that has missed the others' saves.
- Gran's answer stays on its own page of its own game, and leaves the map, the hunch and the plan
  alone. Her help is saved, and a tab that has missed the picking can't spoil its result by asking.
- No click or tap asks Gran within a second of Tansy's getting home, however she gets there.
- On 20 screens from 320 to 1920 wide, each at three text sizes, the notebook's pages have their room
  at each stage (test/notebook.mjs), refusals and her walk come into view (test/in_view.mjs), and the
  map stays still as a gate closes (test/gates.mjs). That last also tries a fine grid of spots on each
  village's map, before and after each gate closes.
- On a phone 360 wide, no place's mark or pencil tag touches a name or a milestone, in any village.
- The address names the game that's open, which is checked after every event in every page test.
- Your games leads back to a begun game, whatever took its place, by a pointer, the keys or a finger.
- Two tabs share a game, and a village is as it was left. Within a game, only the player's own
  changes alter their plan and their walk, and only an afternoon or a picking in another tab turns
  this one's page. No tooltip needs a pointer.
- Saving, how good Gran's advice is, and all that the page draws and says. Page tests read these back,
  and compare them with answers that were worked out by hand or pinned.

## Where the brief was silent

- Each patch has a hedged lane to itself, and the player is told their sizes. Roads have no berries.
- No place may be cut off, even one where she isn't, so that she can be moved at any time.
- An afternoon whose result the notebook already knows can't be spent.
- The picking walk starts anywhere, and all the gates are open for it. There's only one, and a guess
  is allowed after a warning.
- After a short basket, the map marks all of the shortest walk that would have filled it, in orange.
- Puzzles that are unfair or too easy are never dealt. A link to one, or to no puzzle at all, says so
  and opens the latest game, or else a new one.
- A puzzle has one code, for good. It hides the berries from a player, though not from someone who
  reads the program. An old link, such as `?village=2&puzzle=43`, opens the same game, and the
  address then changes to its code. If a link has both, only the code counts.
- Next afternoon goes back to the player's own plan. A press on the map of an old page starts from
  that page's plan instead.
- Untried gates and a half-drawn walk aren't saved. They're lost on a reload, and on changing village
  or puzzle.
- A lane's chance is its share of the hidings that are left, counting those that are never dealt.
- The browser keeps ten games for each village, and its best result. A game is begun once it has an
  afternoon, Gran's help or a picking. To make room, a village drops its oldest game that isn't
  begun, or else its oldest finished one, or else its oldest under way, and never the one that's
  being opened or played. The oldest has gone longest since it was opened or played.
- Your games has the open game, and then the village's others, latest first. Their figures come from
  playing each save back, in a worker, which takes a few seconds for a full list in Long Tarrying. A
  row can be pressed meanwhile. A save that can't be played back says so, and can't be opened.
- If two tabs differ about a game, the one that has got further stands. A game that a tab leaves
  counts as played until then, but if another tab has dropped it, it doesn't come back in place of
  one that would outlast it. Saves aren't proof against someone who edits them.

## Screens

- Diary, Lanes and Patches each have at least 150 px, or room for all that they hold. Beside the map
  they scroll, and the page grows downwards if they'd have less.
- A spot on the map always belongs to the same lane or place, whatever is drawn there just now, and
  the map stays still as it's pressed. So any spot that closes a gate opens it again.
- The map is never taller than the window. Send her home scrolls all of it into view, and a refusal
  scrolls its reason into view.
- A window that's short and under 960 px wide, such as a phone on its side, has the afternoon beside
  the map and the notebook below. If it's too narrow for that at its text size, they're one above the
  other, and Skip to the end may be out of view while she walks.

## Hunches

- A hunch is some patches, each pencilled on one lane, and a hiding fits if it has them all just
  there. A patch's list counts the hidings that fit the *other* pencilled patches.
- A hunch is certain if all the hidings left fit, and ruled out if none does. That, and the lists,
  follow the diary page that's shown, as the limits do. So on the ending's page there's one hiding,
  and a wrong hunch that no afternoon ruled out was ruled out by the picking.
- While the player plans, each place from which she could go more than one way is marked with that
  number. A way settles a hunch if all of its hidings fit or none do. An afternoon *will* settle it
  if every way does, *might* if some do, and otherwise *can't*.
- Once the player knows enough to fill the basket, that news takes the forecast's place. But the
  forecast stays beside it while there's a hunch to settle.
- A hunch changes nothing else in the game, and can't be changed after the picking.
- Hunches are saved apart from the games. Pencilling doesn't begin a game, or count as playing it.
  Between two tabs the latest change stands, with the whole hunch as that tab showed it.
- A hunch is forgotten when its game is dropped, unless a tab that still has the game open saves it
  again. A saved hunch is dropped whole if it can't be read, or if no hiding could ever have fitted it.

## What Gran would have tried

- Each page of the diary can say what Ask Gran would have set up on that afternoon, from the notebook
  as it stood before the walk. Her gates are listed by name, in the order of the alphabet.
- Her setup and the player's each get a figure: the most hidings that it could have left, out of
  those there were before the walk. Hers isn't always the smaller, since she goes by a sample.
- If she'd have had the player's start and gates, in any order, or thought of nothing, the page says
  just that.
- **Before the picking, a setup that she names counts as her help,** and so costs the third rosette.
  The ticket doesn't say so, but that setup is often still a good one for the next afternoon, and
  the rosette is for doing without her advice. The page warns of it beside the button. It costs
  nothing if she'd have done the same or thought of nothing, and nothing after the picking.
- For a second and a half after Tansy gets home, the button is dimmed and takes no press from a mouse
  or a finger, since that may have been meant for Skip to the end. Turning to a page ends the wait,
  and the keys never have to wait.
- Asking changes nothing else. The answer isn't saved, and stays until the player leaves that page,
  another tab's diary takes the place of this one's, or another tab goes picking, which shows the
  ending in both. Asking Gran in another tab counts as her help here too, and turns no page.

## The code

It's in site/src, apart from the scripts in test/.

- rules/ has the game, with no vars or views. Start with choice.stet, which says what a cheapest
  route is, and then plan.stet, notebook.stet and game.stet. picking_rules.stet says what a walk may
  do, secrecy.stet proves that she won't tell, and model.tests is the slow model. Hunches are in
  hunch.stet, standing.stet and trial.stet, and what Gran would have tried is in hindsight.stet. The
  villages are in levels.stet. A puzzle's number is its hiding's place in a list, and codes.stet
  scrambles that. So changing a village, the scrambling or how Gran searches would change old links.
  puzzle.tests and codes.tests are there to notice that.
- play.stet, outing.stet, pencil.stet and library.stet have the page's state, and words.stet has its
  sentences.
- map/ draws the village in SVG, and panels/ has the views around it.

It uses Stet's look, data table, tabs, dialogs, toasts, tooltips and icons. It leaves out
extra/zoomable, since a double click there zooms, and here it's a gate that's closed and opened
again. The map fits a phone, and the browser's own pinch still works. It has no shortcuts, so it
doesn't use that widget. Your games is a list of buttons in a dialog, like the diary, and not a data
table or a menu: it has no columns to sort, and ten rows need most of a phone's screen. The patches'
lists are buttons too, since each lane is pressed and their order is fixed. A refused move is
explained above the map and not in a toast, so that the next press clears it.
