# The Long Way Home

This is a puzzle in a web page, in which you find blackberries by reasoning from a child's detours.
Tansy knows where they grow, and won't tell. But she always walks home by the way that *feels*
shortest, and each handful of berries makes a lane feel a minute shorter. Each afternoon you choose
her start, close up to three gates and watch her go. Before the afternoons run out, you plan one walk
that fills your basket.

## Run it

The game is written in Stet, whose pages are experimental, and has been tried only in Chromium. You
need Stet, and Node 22.15 or later. Run this in the project's folder, and leave it running.

    stet run --watch

## Play one puzzle

Open <http://127.0.0.1:8080/?village=1&code=b0668449>. This village has a patch of 3 handfuls and a
patch of 2. A *hiding* is one way that they could lie, and the notebook begins with all 72.

1. Press **Send her home**. She goes School → Barn → Oak → Home, which is 3 minutes longer than the
   way by the Pond, so it has at least 3 handfuls. The notebook has 20 hidings left.
2. Press the **Barn** to start her there, press the lane **Home–Oak** to close its gate, and send her
   home. She makes a detour by the Oak, so the patch of 3 is on Barn–Oak. That leaves 6 hidings.
3. Press the **School** and **Open all**, close **Barn–Oak** and **Pond–School**, and send her home.
   She goes by the Barn, and the page says "You know enough to fill the basket!"
4. Press **Go picking**, then the **School**, the **Barn**, the **Oak** and **Home**, and then
   **Set out**. The page says "Jam for tea!", and you win all three rosettes.

There are three villages. If you're stuck, ask Gran, or pencil in a hunch on the notebook's Patches
tab. The address, such as `?village=2&code=f75b068a`, opens the same puzzle for anyone. Tab, Enter
and Space work on the map.

## What's proved and what's only tested

It's proved that Tansy takes a cheapest open route, that gates never cut her off, and that the
notebook's limits always include the truth.

**Below, a rule that begins in bold is proved,** for any village and any afternoons, apart from any
part that it says is tested or checked. The others are only tested, unless they say more. The proofs
are about site/src/rules, and say nothing of a call that panics or never ends. It's only tested that
the page asks that code about what it shows, and draws the answers.

- Page tests compare what the page draws and says with answers that were worked out by hand or
  pinned. They include the puzzle above.
- All three villages are compared with a slow model. That covers every hiding and picking walk, and
  for sample games her routes, the forecast, the crossing out, the handfuls, Gran's number and
  figures, the patches' lists and how a hunch stands. Will, might and can't are compared in the two
  smaller villages.
- Scripts try the notebook's room, scrolling into view and the map's stillness on 20 screens from 320
  to 1920 wide, at three text sizes. They also press a fine grid of spots on each map.

## The rules

### Tansy and the gates

- **Every lane feels a positive whole number of minutes long.** Wherever that isn't proved, it's
  checked as the page runs.
- **She takes a cheapest open route, and breaks ties in one fixed way.** Where two such routes part,
  she takes the lane that the village lists first. That this leads to the place that's first in the
  alphabet is only tested.
- **Every place always has an open way home,** even one where she isn't. Gates are refused just when
  they'd cut a place off or be more than three. A refusal changes nothing, and a place that it names
  would really be cut off. A closed gate can always be opened.
- **A change to a plan changes nothing else.** Swinging a gate, moving her and opening all the gates
  each leave the rest alone.
- **The berries never move while a game is open.** It has no more afternoons than its village allows,
  and one picking, after which she isn't watched again. Each plan is checked as the page runs, which
  panics if it's for another village or there's no afternoon left.
- Each patch has a hedged lane to itself, and the player is told their sizes. Roads have no berries.
- An afternoon whose result the notebook already knows can't be spent.
- Within a game, only the player's own changes alter their plan and their walk, so Next afternoon
  goes back to their plan. A press on an old page's map starts from that page's plan instead.

### The notebook

- **The limits always include each lane's true felt length,** in minutes and in handfuls, on every
  page. They're no wider than that page's hidings require, and after the picking they're exact.
- **The notebook crosses out just the hidings that would have sent her another way.** That it begins
  with every possible one, including those that are never dealt, is only tested.
- **A lane's chance is 0% or 100% only when that's certain.** It's the lane's share of the hidings
  that are left, and its rounding is only tested.
- **The forecast lists each way that she might go,** from every place, once, with its number of
  hidings.
- **Tansy won't tell.** Two games in which she went the same ways have the same notebook, diary,
  forecast, advice from Gran and outlook for a walk. Until the picking, a hunch stands the same in
  both, and so do their rows in Your games, unless Gran helped in just one.
- Nor does the page give anything away before the picking, though the puzzle's number and Gran's
  number of afternoons depend on the berries. test/secrecy.mjs compares all the HTML of two such
  games in each village after each press, and sees her walk only at its start and its end.
- While the player plans, each place from which she could go more than one way is marked with that
  number.

### The picking

- **A walk's lanes join its places in order, with no lane twice, within the village's time.** A lane
  is refused only if it would break one of those rules, and for the reason that's given. The page
  checks that the final walk gets home in time, and panics if not. That check is proved exact.
- **The picking gathers just what its lanes hold.** It's called sure just when it fills the basket in
  every hiding that's left, and then it does fill it.
- **A full basket wins one rosette, and a sure one wins two.** The third is for also taking no more
  afternoons than Gran, without her help.
- **No walk is overlooked.** "You know enough" and the walk that would have filled the basket come
  from a list of just the allowed walks, with the shortest first. Searching it is only tested.
- The walk starts anywhere, with all the gates open. A guess is allowed after a warning.
- After a short basket, the map marks in orange all of the shortest walk that would have filled it.

### Hunches

A hunch is some patches, each pencilled on one lane, and a hiding *fits* if it has them all there. A
way *settles* a hunch if all of its hidings fit or none do.

- **A hunch that's called certain is true, and one that's ruled out is false.** After the picking,
  it's one or the other. Until then, and on every page of the diary, its figures are exact, and it's
  certain just when all the hidings left fit. If none does, it's ruled out, by the first afternoon
  after which none did.
- **An afternoon *will* settle a hunch just when every way does, and *can't* just when none does.**
  Otherwise it *might*. Each way's number of hidings that fit is exact.
- **A patch's list has just the lanes where it could lie if the other pencilled patches are right,**
  and the lane where it's pencilled. Each has its true count, and the largest is first. A press
  pencils, moves or rubs out that patch alone. That a lane is listed once, and that ties go by name,
  are only tested.
- A hunch's standing and lists follow the page that's shown, so the ending's page has one hiding.
  There, the picking rules out a wrong hunch that no afternoon did.
- Once the player knows enough, that news replaces the forecast, unless there's a hunch to settle.
- A hunch changes nothing else in the game, and can't be changed after the picking.

### Gran

Ask Gran sets up the next afternoon. "What would Gran have tried?" asks about a page of the diary.

- **Before the picking, asking counts as her help just when she names a setup,** and changes nothing
  else in the game. So it's free if she says only that she'd have done the same, or thinks of nothing.
  After the picking, asking about a page changes nothing at all. package.stet lets the page mark a
  game as helped only by asking her, or by opening a save.
- **What she would have tried is what Ask Gran would have given on that afternoon,** whatever has been
  learned since, and wherever the berries are. It's called the same just when it has the player's
  start and gates, in any order. Otherwise each setup's figure is exactly the most hidings that it
  could have left, of those before the walk.
- She goes by a sample, so her figure isn't always the smaller. How well she advises is only tested.
- A past setup is often still a good one, so the page warns beside the button that her help costs the
  third rosette.
- Her answer lists her gates in the order of the alphabet, and leaves the map, the hunch and the plan
  alone. It isn't saved, and stays until that page of that game is left.
- For a second and a half after Tansy gets home, however she gets there, the button is dimmed and
  takes no click or tap, since that may have been meant for Skip to the end. Turning to a page ends
  the wait, and the keys never have to wait.

### Puzzles and links

- Every puzzle can be won without guessing, which is checked as each is dealt or opened. The page
  plays it by Gran's advice, and turns it down if it's too easy, or unless she's sure of a full basket
  with three afternoons to spare. It's proved that a puzzle which passes can be won in her number of
  afternoons. That some pass, and that her advice is enough no sooner, are only tested.
- The address names the open game, which is checked after every event in every page test. A link to
  a puzzle that's turned down, or to none, says so and opens the latest game, or else a new one.
- A puzzle has one code, for good, which hides the berries from a player but not from someone who
  reads the program. With a village's codes sorted, forwards or backwards, at most a quarter of the
  neighbours have the same patch on the same lane.
- An old link, such as `?village=2&puzzle=43`, opens the same game, and the address then changes to
  its code. If a link has both, only the code counts.
- Old links and saves keep their meaning. Tests pin each village's places and lanes, and every
  hiding's number and code, which leads back to it. They pin which puzzles are fair for all of the
  smallest village, and for a sample of the others.

### Saves

The two proved rules are about the save that's made on opening a game and after each move. For the
one that's made on leaving a game, they're mostly only tested.

- **A save never undoes a picking, or gives afternoons back to a game that's under way,** unless the
  save that it replaces is damaged. A new game is always accepted, and so is a further afternoon or a
  picking in a game that isn't finished. The browser may still refuse it, and then the page says so.
- **A game is dropped only to make room in a village that has ten.** One that isn't begun goes first,
  then a finished one, and then one that's under way, but never the one that's being saved. A game is
  begun once it has an afternoon, Gran's help or a picking. It's only tested that no more than ten are
  kept, and that of its kind, the one that was opened or played longest ago goes.
- A dropped game's puzzle can be begun again, and each village keeps its best result.
- A game is saved as it's opened and after each move. It comes back with the same berries,
  afternoons, help and picking, and a village is as it was left. Saves aren't proof against editing.
- Untried gates and a half-drawn walk are lost on a reload, and on changing village or puzzle.
- Hunches are saved apart from the games, so pencilling doesn't begin a game or count as playing it.
  A hunch is forgotten with its game, unless a tab that still has the game open saves it again. It's
  dropped whole if it can't be read, or if no hiding could ever have fitted it.
- Your games has the open game and then the village's others, latest first. It leads back to a begun
  game, whatever took its place, by a pointer, the keys or a finger. Each save is played back in a
  worker, which takes a few seconds for a full list in Long Tarrying, and a row can be pressed
  meanwhile. A save that can't be played back says so, and can't be opened.

### Two tabs

- Tabs share a game, with Gran's help and the hunch, even if one has missed the other's saves. The
  version that has got further stands, so a tab that has missed the picking can't change its hunch,
  or spoil its result by asking Gran. The latest change to a hunch stands, with the whole hunch as
  that tab showed it.
- Only an afternoon or a picking in another tab turns this one's page, and so takes Gran's answer
  away. A picking shows the ending in both.
- A game that a tab leaves counts as played until then. But if another tab has dropped it, it doesn't
  come back in place of one that would outlast it.

### Screens

- Diary, Lanes and Patches each have at least 150 px, or room for all that they hold. Beside the map
  they scroll, and the page grows downwards if they'd have less.
- A spot on the map always belongs to the same lane or place, and the map stays still as it's pressed.
  So any spot that closes a gate opens it again.
- The map is never taller than the window. Send her home scrolls all of it into view, and a refusal
  scrolls its reason into view.
- A window that's short and under 960 px wide, such as a phone on its side, has the afternoon beside
  the map and the notebook below. If it's too narrow for that at its text size, they're one above the
  other. On such a very small screen, Skip to the end may be out of view while she walks.
- On a phone 360 wide, no place's mark or pencil tag touches a name or a milestone.
- No tooltip needs a pointer.

## The code

    stet test --scripts    # The scripts in test/ need Chromium.
    stet prove
    stet release           # This writes the site to site/dist.

The rest is in site/src.

- rules/ has the game, with no vars or views. Start with choice.stet, which says what a cheapest
  route is, and then read plan.stet, notebook.stet and game.stet. secrecy.stet proves that she won't
  tell, and model.tests is the slow model.
- A puzzle's number is its hiding's place in a list, and codes.stet scrambles that. So changing
  levels.stet, the scrambling or Gran's search would change old links, as their tests will notice.
- play.stet has the open game and its moves, and shown.stet says how much of it is shown. outing.stet
  has the picking walk, pencil.stet the hunch, and notice.stet the notice above the map.
- library.stet chooses and switches games, address.stet reads and writes the address, and saves.stet
  has the storage. other_tabs.stet has all that another tab's save sets off, and playback.stet has
  the worker for Your games.
- map/ draws the village in SVG, with its markers' sizes in measures.stet. panels/ has the views
  around it, and words.stet builds the sentences.
- The page tests share playing.tests, stored.tests and screens.tests, and the scripts share
  test/support.

The page uses Stet's look, data table, tabs, dialogs, toasts, tooltips and icons, and needs no
shortcuts. It leaves out extra/zoomable, since a double click here swings a gate, and the browser's
pinch still works. Your games and the patches' lists are buttons, and not tables or menus, since
their order is fixed and ten games fill a phone. A refusal isn't a toast, so that the next press
clears it.
