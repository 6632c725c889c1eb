# Reviews

## 2027-01-09, of commit 85d6ce6

Two bugs, both to do with "What would Gran have tried?". No route, limit or figure was wrong.

### What I tried

All of it was on the built page, in Chromium.

- 26 games with random starts, gates, hunches and reloads, across the three villages (192
  afternoons), against a separate model. Her routes and ties, refused gates, limits, chances, will,
  might and can't, "You know enough", the harvest and both of Gran's figures all agreed.
- Two tabs on one browser, for 2,500 random presses and reloads. No saved game lost an afternoon,
  Gran's help or a picking. Also Back to a page that had missed a move, storage that's full or
  blocked, a village with ten games, and nine odd links.
- A mouse, a finger and the keys, from 360 to 1920 wide, with double presses and late ones. Each sign
  and place takes its own presses. New puzzle took 0.3 to 0.6 s in Long Tarrying.

### Bugs

**1. Pressing "Skip to the end" a moment late costs the third rosette, for good.**

- Input: in a fresh browser, open `?village=1&code=b0668449` on a tablet (820 × 1180). Press Send her
  home. Press the middle of Skip to the end, once, 0.1 to 0.3 s after she gets home by herself, which
  takes about 2.5 s. Then play the rest of the ticket's case 1.
- Right answer: three rosettes. The player never asked Gran, and had no time to read the warning that
  README.md relies on. A press that's meant to skip an animation shouldn't cost a prize.
- What it did: "What would Gran have tried?" had appeared under the finger, and took the press. The
  game was saved as helped, and that can't be undone. Played to the end with a mouse at 940 × 1040,
  it said "You watched for 3 afternoons, with Gran's help", and gave two rosettes.
- The game was marked as helped at 820 × 1180, 768 × 1024 and 844 × 390 (a phone on its side) with a
  finger, and at 940 × 1040 with a mouse. It wasn't at 1280, 430 or 390 wide, or by a double click.

**2. Asking Gran in another tab turns this tab's page, and takes her answer away.** It's minor.

- Input: in `?village=1&code=b0668449`, send her from the School with Barn–Oak and Pond–School closed,
  and then from the School with no gates. Open the same game in a second tab. In the first, turn to
  page 1 and ask, which gives "Gran would have done the same." In the second, press Next afternoon
  and then Ask Gran.
- Right answer: the first tab stays on page 1, with her answer. The ticket says that it "stays until I
  leave that page", and README.md excepts only another tab's diary taking this one's place. Here the
  diary hasn't changed.
- What it did: the first tab jumped to page 2, and the answer was gone.

### For the owner to decide

README.md gives each of these as a rule, but a player could be hurt by it. I saw each one happen.

1. **Should looking back before the picking cost the third rosette?** The ticket doesn't ask for that,
   and its case 4 asks during a game. It takes one press, with a line of small print and no question.
   It's also what makes bug 1 costly.
2. **Should the page warn before it drops a game?** With ten games under way in a village, New puzzle
   says "This game stays in Your games", and then drops the oldest without a word. That game's link
   starts it again from afternoon 1. With nine under way, Play again drops the game that was just
   finished, and so the diary that the player might have gone over with Gran.
3. **Should the page say when the player's setup beat Gran's?** How to play says "Fewer is better",
   but she goes by a sample, so her figure can be the larger, and the page doesn't explain that. It
   was on 2 of 192 pages, such as 489 for her against 388 for a setup with no gates.

## 2027-01-09, a second look, of commit 99a5bcc

Two more bugs, both in how the page is laid out and pressed. Neither loses a game or gives a wrong
figure. The code hasn't changed since the review above, so its two bugs are still open.

### What I tried

I looked where that review didn't. All but the last was on the built page, in Chromium, where a
tablet, a phone and a finger were emulated.

- Tablets on their side, short windows, a phone 320 wide, the browser's larger text sizes, dark mode
  and forced colours. Presses along the lanes, away from their signs.
- A held Enter, and double presses on buttons that are replaced by others. None spent an extra
  afternoon, asked Gran or answered "Chance it?".
- Two tabs sending her at the same instant, and a frozen tab that wakes. They agreed afterwards.
- Eight kinds of damaged save, Your games with no network, sorting the Lanes table, Challenge a
  friend, and picking walks that use all the time or can't get home.
- Long Tarrying on a processor slowed four times. A gate took 0.7 s, and a new puzzle 3.4 s.
- By `stet eval`, 800 games that mixed Gran's setups with random ones. She always had advice while
  the player still needed it.

### Bugs

**1. On a tablet on its side, the notebook's pages shrink to nothing.**

- Input: with a finger at 1024 × 768, open `?village=3&code=e2dbb154`, and pencil the 5 on Barn–Hives.
  Play these afternoons without asking Gran, and then press page 1 in the diary.
  1. The School, with Barn–Forge, Forge–Pond and Pond–Well closed.
  2. The School, with Forge–Pond, Mill–Well and Oak–Orchard.
  3. The School, with Forge–Pond, Home–Orchard and Inn–Well.
  4. The Church, with Home–Inn and Pond–Well.
  5. The Barn, with Church–Forge, Home–Orchard and Inn–Pond.
  6. The School, with Barn–Hives and Mill–Well.
  7. The Church, with Dovecote–Mill, Hives–Oak and Inn–Well.
  8. The Pond, with Home–Inn and Mill–Stones.
- Right answer: the diary is still there, so that the player can turn to page 2. The ticket is about
  turning back through it, and README.md says that the limits and the lists follow the page that's
  shown.
- What it did: Diary, Lanes and Patches were all blank, and 0 px high. There was nothing to scroll,
  and 90 px of the screen below were unused. Next afternoon brought back 61 px.
- It's cramped from the start. After the first of those afternoons, the pages had 39 px, which is
  less than one diary entry. After the three afternoons of the ticket's case 1, Patches said "Press a
  lane", and had room for its heading but no lane's name.
- With a mouse at 1366 × 625, those three afternoons left Patches 0 px high if the browser's text size
  was 20, and the diary too if it was 24. At the usual 16 they had 86 px and 120 px.

**2. A second press on the same spot of a lane often doesn't open its gate.** It's minor.

- Input: at 1280 × 800, open `?village=1&code=b0668449`. Click Barn–Oak at (216, 573), which is on its
  hedge, 8 px from the middle of the lane. Wait a second, and click again without moving the mouse.
- Right answer: the gate closes, and then opens. The map's key says "Press a lane to close its gate,
  and again to open it."
- What it did: the gate closed, and stayed closed, with no message. It does open from its sign or from
  the very middle of the lane.
- All three lanes that I tried did this, with a mouse at 1280 and 1920 wide, and with a finger at 820
  and 390. At 390 × 844, a tap at (97, 391) did it, about 4 px from the middle.

### For the owner to decide

I saw each of these happen.

1. **Should the page say when its saves can't be read?** With the saved text cut short, or one start
   changed to -1, every village's games and rosettes were gone, without a word. The link of a game
   that was under way began it again. The old text is kept under another key, but the page doesn't
   offer it. I did the damage by hand, and found no way to cause it by playing.
2. **Should a phone on its side show refusals and her walk?** At 844 × 390, in Little Dawdle, close
   Barn–Oak and Oak–Pond, and press Home–Oak. The reason that it's refused is above the top of the
   screen, so the press seems to do nothing. And with Send her home in view, Tansy sets off from the
   School out of sight.
3. **Should a walk that can't get home be called sure?** After the three afternoons of case 1, Oak →
   Barn → School → Church → Mill says "21 of 22 minutes, and not home yet" and "It's sure to fill the
   basket." No lane fits in the last minute. Set out is disabled, so nothing is lost.
4. **Should an old diary page say "You know enough to fill the basket!"?** In bug 1's game, page 1
   says so, beside 15,060 hidings, though it only became true on afternoon 8. That could mislead a
   player who's looking back for the afternoon when they knew enough.
