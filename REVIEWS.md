# Reviews

## 2027-01-09, of commit 85d6ce6

Two bugs, both to do with "What would Gran have tried?". No route, limit or figure was wrong.

### What I tried

All of it was on the built page, in Chromium.

- 26 games with random starts, gates, hunches and reloads, across the three villages (192
  afternoons), against a separate model. Her routes and ties, refused gates, limits, chances, will,
  might and can't, "You know enough", the harvest and both of Gran's figures all agreed.
- Two tabs on one browser, for 2,500 random presses and reloads. No saved game lost an afternoon,
  Gran's help or a picking. Also Back to a page that had missed a move, storage that's full or
  blocked, a village with ten games, and nine odd links.
- A mouse, a finger and the keys, from 360 to 1920 wide, with double presses and late ones. Each sign
  and place takes its own presses. New puzzle took 0.3 to 0.6 s in Long Tarrying.

### Bugs

**1. Pressing "Skip to the end" a moment late costs the third rosette, for good.**

- Input: in a fresh browser, open `?village=1&code=b0668449` on a tablet (820 × 1180). Press Send her
  home. Press the middle of Skip to the end, once, 0.1 to 0.3 s after she gets home by herself, which
  takes about 2.5 s. Then play the rest of the ticket's case 1.
- Right answer: three rosettes. The player never asked Gran, and had no time to read the warning that
  README.md relies on. A press that's meant to skip an animation shouldn't cost a prize.
- What it did: "What would Gran have tried?" had appeared under the finger, and took the press. The
  game was saved as helped, and that can't be undone. Played to the end with a mouse at 940 × 1040,
  it said "You watched for 3 afternoons, with Gran's help", and gave two rosettes.
- The game was marked as helped at 820 × 1180, 768 × 1024 and 844 × 390 (a phone on its side) with a
  finger, and at 940 × 1040 with a mouse. It wasn't at 1280, 430 or 390 wide, or by a double click.

**2. Asking Gran in another tab turns this tab's page, and takes her answer away.** It's minor.

- Input: in `?village=1&code=b0668449`, send her from the School with Barn–Oak and Pond–School closed,
  and then from the School with no gates. Open the same game in a second tab. In the first, turn to
  page 1 and ask, which gives "Gran would have done the same." In the second, press Next afternoon
  and then Ask Gran.
- Right answer: the first tab stays on page 1, with her answer. The ticket says that it "stays until I
  leave that page", and README.md excepts only another tab's diary taking this one's place. Here the
  diary hasn't changed.
- What it did: the first tab jumped to page 2, and the answer was gone.

### For the owner to decide

README.md gives each of these as a rule, but a player could be hurt by it. I saw each one happen.

1. **Should looking back before the picking cost the third rosette?** The ticket doesn't ask for that,
   and its case 4 asks during a game. It takes one press, with a line of small print and no question.
   It's also what makes bug 1 costly.
2. **Should the page warn before it drops a game?** With ten games under way in a village, New puzzle
   says "This game stays in Your games", and then drops the oldest without a word. That game's link
   starts it again from afternoon 1. With nine under way, Play again drops the game that was just
   finished, and so the diary that the player might have gone over with Gran.
3. **Should the page say when the player's setup beat Gran's?** How to play says "Fewer is better",
   but she goes by a sample, so her figure can be the larger, and the page doesn't explain that. It
   was on 2 of 192 pages, such as 489 for her against 388 for a setup with no gates.
