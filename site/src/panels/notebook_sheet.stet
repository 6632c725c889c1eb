// The notebook: what's been seen, and what follows from it.
import widgets/tabs
import ../pencil
import ../play
import ../rules/game { Afternoon }
import ../shown
import ../words
import ./help { Key }
import ./lane_table { LaneTable }
import ./patches { HunchLine, PatchLists }

table Part | label: Str {
  diary    | "Diary"
  lanes    | "Lanes"
  patches  | "Patches"
}

pub view NotebookSheet() {
  var part = Part.diary

  <section class="sheet notebook">
    <header>
      <h2>"Notebook"</h2>
      <p class="hidings">
        <b>{shown.findings.hidings_left.with_commas()}</b> if shown.findings.hidings_left == 1 {
          " hiding is possible"
        } else {
          " hidings are possible"
        }
      </p>
    </header>
    <tabs.Tabs
      id="notebook"
      aria-label="Notebook"
      items={Part.all}
      selected={@part}
      on.select={@part = value}
    >
      view label(tab) { {tab.label} }
    </tabs.Tabs>
    <HunchLine has_hint={@part == :patches and pencil.can_change}/>
    <tabs.Panel id="notebook" class="pages">
      match @part {
        :diary => <Diary/>
        :lanes => <LaneTable/>
        :patches => <PatchLists/>
      }
    </tabs.Panel>
  </section>
}

view Diary() {
  if shown.days_written == 0 {
    <p class="blank">
      "A "
      <i>"hiding"</i>
      " is one way that the patches could lie. After each walk, the notebook crosses out every hiding that would have sent her another way."
    </p>
    <Key/>
  }
  <ol class="diary">
    for day in reverse 0..shown.days_written {
      afternoon = play.game.diary.get(day) else continue
      <li><Entry day={day} afternoon={afternoon}/></li>
    }
  </ol>
}

view Entry(day: Size, afternoon: Afternoon) {
  <button
    class="plain entry"
    aria-pressed={play.stage == :looking_back(day)}
    on.click={play.look_back(day)}
  >
    <span class="day">{day + 1}</span>
    <span class="lines">
      <b>{words.route(play.level, afternoon.plan.start, afternoon.route)}</b>
      <small>{words.diary_line(play.level, afternoon)}</small>
    </span>
  </button>
}
