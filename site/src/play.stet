// The open game, the stage that the player is in, and the moves that change them. The picking walk
// is drawn in outing.stet, and the hunch is pencilled in pencil.stet.
import ./library
import ./notice
import ./outing
import ./pencil
import ./rules/forecast { forecasts }
import ./rules/game { Game }
import ./rules/hindsight { Hindsight }
import ./rules/picking { Walk }
import ./rules/plan { Plan }
import ./rules/village { LaneId, PlaceId }
import ./saves
import ./shown
import ./words

const milliseconds_a_lane = 850.0

// A press on Skip may begin up to a second after she's home, and takes a moment itself.
const late_press_time = 1500ms

pub type Stage = planning | walking | looking_back(day: Size) | picking | finished

pub var game = library.first_game()
pub var stage = first_stage(@game)
pub var plan = first_plan(@game)

// How many lanes she has walked since she set off.
var stride = 0.0

// While this is true, a press may still be meant for Skip to the end.
pub var is_just_home = false

// What Gran would have tried on the diary page that's shown. It's none until she's asked there.
pub var gran_answer: Hindsight? = none

pub live level = @game.level
pub live ways_from = forecasts(@plan, @game.notebook.hidings)
pub live ways = @ways_from[@plan.start]

// An afternoon that could teach nothing isn't allowed to be wasted.
pub live can_send = @stage == :planning and @game.can_watch() and @ways.size > 1

live route_length = F64(shown.afternoon?.route.size else 0)
pub live lanes_walked = if @stage == :walking { @stride } else { @route_length }

pub fn begin(take next: Game) {
  @plan = first_plan(next)
  enter(first_stage(next))
  @game = next
  outing.clear()
  pencil.begin()
}

// Takes up another tab's version of this game. The plan and the walk are this tab's own, and stay.
pub fn carry_on_with(take further: Game) {
  can_carry_on = match @stage {
    :planning => further.can_watch()
    :picking => further.picking is none
    else => further.diary == @game.diary and further.picking == @game.picking
  }

  if not can_carry_on { enter(first_stage(further)) }
  @game = further
}

fn first_stage(opened: Game) -> Stage {
  if opened.picking is not none { return :finished }
  if opened.diary.is_empty() { :planning } else { :looking_back(opened.diary.size - 1) }
}

fn first_plan(opened: Game) -> Plan {
  if opened.diary.last() is some(latest) { return latest.plan }
  school =
    opened.level.places.find_where(place => place.landmark == :school) else panic("no school")
  Plan(opened.level.village, school, []) catch _ { panic("a village is all in one piece") }
}

// Leaves whatever is shown, even for the same stage of another game or another tab's diary.
fn enter(next: Stage) {
  @is_just_home = @stage == :walking and next is :looking_back(_)
  @stage = next
  @gran_answer = none
  notice.clear()
}

// A change on the map starts from the plan that it shows. It's none if there's none to change.
fn plan_on_map() -> Plan? {
  if @stage == :walking or @game.picking is not none { return none }
  if not @game.can_watch() {
    notice.explain("There are no afternoons left.")
    return none
  }

  shown.afternoon?.plan else @plan
}

fn set_up(take changed: Plan) {
  @plan = changed
  enter(:planning)
}

pub fn plan_next_afternoon() {
  if @game.can_watch() { enter(:planning) }
}

pub fn choose_place(place: PlaceId) {
  var changed = plan_on_map() else return
  if place == @level.village.home {
    return notice.explain("She has to start somewhere other than home.")
  }

  changed.move_start(place)
  set_up(changed)
}

pub fn choose_lane(lane: LaneId) {
  var changed = plan_on_map() else return
  changed.swing_gate(lane) catch refusal { return notice.explain(words.refusal(@level, refusal)) }
  set_up(changed)
}

pub fn open_all_gates() {
  var changed = plan_on_map() else return
  changed.open_all_gates()
  set_up(changed)
}

pub fn ask_gran() {
  if @stage != :planning { return }
  @plan = @game.ask_gran()
    else return notice.explain("Gran can't think of anything that would tell you more.")

  notice.remark("“Try it like this, dear,” says Gran.")
  saves.keep(@game)
}

pub fn ask_gran_about_page() {
  :looking_back(day) = @stage else return
  if @gran_answer is not none { return }
  was_helped = @game.was_helped
  @gran_answer = @game.ask_gran_about(day)
  if @game.was_helped != was_helped { saves.keep(@game) }
}

pub fn send_her_home() {
  if not @can_send { return }
  @game.watch(@plan)
  @stride = 0.0
  enter(:walking)
  Window.scroll_into_view("map")
  if Window.matches_media("(prefers-reduced-motion: reduce)") { arrive() }
  saves.keep(@game)
}

task walk_home {
  run while @stage == :walking

  var last_frame = await Window.next_frame()
  while @stride < @route_length {
    now = await Window.next_frame()

    // A hidden tab gets no frames, so a long gap counts as a short one.
    @stride += min(now - last_frame, 100.0) / milliseconds_a_lane
    last_frame = now
  }

  arrive()
}

task wait_out_late_presses {
  run while @is_just_home

  _ = await Window.next_frame()  // A slow device takes a while to show that she's home.
  await sleep(late_press_time)
  @is_just_home = false
}

pub fn arrive() { look_back(@game.diary.size - 1) }

pub fn look_back(day: Size) {
  if @stage != :looking_back(day) { return enter(:looking_back(day)) }

  // That page is open already, so Gran's answer stays.
  @is_just_home = false
  notice.clear()
}

pub fn go_picking() {
  enter(if @game.picking is none { :picking } else { :finished })
}

pub fn pick(walk: Walk) {
  @game.pick(walk)
  enter(:finished)
  saves.keep(@game)
}
