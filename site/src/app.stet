import widgets/dialog
import widgets/toasts
import widgets/tooltips
import ./map/village_map { VillageMap }
import ./panels/ending { Ending }
import ./panels/masthead { Masthead }
import ./panels/notebook_sheet { NotebookSheet }
import ./panels/watching { LookingBack, Walking }
import ./panels/picking_day { PickingDay }
import ./panels/planning { Planning }
import ./play
import ./words

view Page() {
  <div class="page light">
    <Masthead/>
    <main>
      <div class="board">
        <p class="goal">
          "Tansy knows of " <b>"{play.level.patches.size} blackberry patches"</b>
          ", of {words.listed(play.level.patches.map(patch => "{patch}"))} handfuls, and won't tell."
          " Each handful makes a lane feel a minute shorter to her. Find "
          <b>{words.handfuls(play.level.basket)}</b>
          " to fill your basket."
        </p>
        <div class="frame">
          <VillageMap/>
          <p class="notice" role="status">{play.notice}</p>
        </div>
      </div>
      <aside>
        <section class="sheet today" tabindex="-1"><Today/></section>
        <NotebookSheet/>
      </aside>
    </main>
    <dialog.ConfirmDialog/>
    <toasts.ToastList/>
    <tooltips.Tooltips/>
  </div>
}

view Today() {
  match play.stage {
    :planning => <Planning/>
    :picking => <PickingDay/>
    :finished => <Ending/>
    :walking => <Walking/>
    :looking_back(day) => <LookingBack day={day}/>
  }
}
