import browser
import widgets/dialog
import widgets/toasts
import widgets/tooltips
import ./map/geometry
import ./map/village_map { VillageMap }
import ./notice
import ./panels/ending { Ending }
import ./panels/masthead { Masthead }
import ./panels/notebook_sheet { NotebookSheet }
import ./panels/picking_day { PickingDay }
import ./panels/planning { Planning }
import ./panels/watching { LookingBack, Walking }
import ./play
import ./words

view Page() {
  // A press on the map may shorten the page. If that were scrolled to its end, the map would slide
  // from under the finger. So the page keeps as much as had been scrolled to.
  var scrolled = 0.0

  <div
    class="page light"
    style.min-height="calc(100dvh + {@scrolled}px)"
    style.--map-width={geometry.width}
    style.--map-height={geometry.height}
  >
    <Masthead/>
    <main>
      <div class="board">
        <div class="caption">
          <Goal/>
          <p id="notice" class="notice" role="status">{notice.text}</p>
        </div>
        <div id="map" class="frame" on.pointerdown={@scrolled = window.scroll_y}><VillageMap/></div>
      </div>
      <aside>
        <section class="sheet today" tabindex="-1" aria-live="polite"><Today/></section>
        <NotebookSheet/>
      </aside>
    </main>
    <dialog.ConfirmDialog/>
    <toasts.ToastList/>
    <tooltips.Tooltips/>
  </div>
}

view Goal() {
  live patches = play.level.patches.map(patch => "{patch}")

  <p class="goal">
    "Tansy knows of " <b>"{@patches.size} blackberry patches"</b>
    ", of {words.listed(@patches)} handfuls, and won't tell. But she takes the way that feels"
    " shortest, and each handful takes a minute off. Find "
    <b>{words.handfuls(play.level.basket)}</b> " to fill your basket."
  </p>
}

view Today() {
  match play.stage {
    :planning => <Planning/>
    :picking => <PickingDay/>
    :finished => <Ending/>
    :walking => <Walking/>
    :looking_back(day) => <LookingBack day={day}/>
  }
}
