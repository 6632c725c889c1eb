// Where each patch could lie, and the hunch that's pencilled among them.
import icons { Icon }
import ../pencil
import ../play
import ../rules/levels { Handfuls }
import ../shown
import ../words

pub view PatchLists() {
  for patch in play.level.patches.sorted().reversed() { <PatchList patch={patch}/> }
  <p class="footnote">
    "Each number is how many hidings put the patch on that lane, of those that fit your other pencilled patches."
  </p>
}

view PatchList(patch: Handfuls) {
  live spots = pencil.hunch.spots(play.level, shown.notebook, patch)

  // A pencilled lane that no hiding has goes when it's pressed, and then this takes the focus.
  <section class="patch" data-patch={patch} tabindex="-1">
    <h3>"The patch of {words.handfuls(patch)}"</h3>
    if @spots.is_empty() {
      <p class="nowhere">{words.nowhere_for(play.level, pencil.hunch.without(patch))}</p>
    }
    <ul>
      for spot in @spots key spot.lane {
        name = play.level.lane_name(spot.lane)
        is_pencilled = pencil.hunch.has(patch, spot.lane)
        <li>
          <button
            class="plain spot"
            aria-label="{patch} on {name}"
            aria-description={words.hidings(spot.hidings)}
            aria-pressed={is_pencilled}
            disabled={not pencil.can_change}
            on.click={pencil.press(patch, spot.lane)}
          >
            <span>{name}</span>
            if is_pencilled { <Icon name={icons.pencil}/> }
            " "
            <b>{spot.hidings.with_commas()}</b>
          </button>
        </li>
      }
    </ul>
  </section>
}

// The hint keeps this line's place, so that the lists don't move as the first lane is pressed.
pub view HunchLine(has_hint: Bool) {
  <div class="hunch" class.unused={pencil.standing is none and not has_hint} tabindex="-1">
    <p role="status">
      if pencil.standing is some(standing) {
        {words.standing(standing)}
      } else if has_hint {
        <span class="muted">"Press a lane to pencil its patch there."</span>
      }
    </p>
    if pencil.can_change and not pencil.hunch.is_empty() {
      <button class="link" on.click={pencil.rub_out_all()}>"Rub out all"</button>
    }
  </div>
}
