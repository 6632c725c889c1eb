// An afternoon as it happens, and as it's remembered.
import ../outing
import ../play
import ../shown
import ../words
import ./picking_day { GoPicking, KnowsEnough }

// These go by the day and not by her route, so they give nothing away.
const remarks: List<Text> = [
  "Blackberries? What blackberries?",
  "I just like the view from this way.",
  "That's not juice. That's ink.",
  "Somebody keeps shutting these gates.",
  "I'm not hungry, thank you. I don't know why.",
  "What are you writing in that notebook?",
  "It isn't the long way if it doesn't feel long.",
  "I got these scratches from a cat.",
  "My tongue has always been this color.",
  "You'll never guess, you know.",
  "There aren't any left. Probably.",
  "I might tell you next year.",
]

pub view Walking() {
  live remark = remarks[shown.days_written % remarks.size]

  <h2>{words.afternoon_ahead(play.level, shown.days_written)}</h2>
  <p class="remark">"“{@remark}”"</p>
  <p class="muted">"says Tansy, and off she goes."</p>
  <div class="actions"><button autofocus on.click={play.arrive()}>"Skip to the end"</button></div>
}

pub view LookingBack(day: Size) {
  afternoon = shown.afternoon else return

  <h2>{words.afternoon_past(afternoon, day)}</h2>
  <div class="report">
    <p class="route">{words.route(play.level, afternoon.plan.start, afternoon.route)}</p>
    <p>{words.reasoning(play.level, afternoon)}</p>
    <p class="muted">{words.what_was_learned(afternoon)}</p>
  </div>
  if outing.knows_enough and play.game.picking is none { <KnowsEnough/> }
  <div class="actions">
    if play.game.can_watch() {
      <button class.primary={not outing.knows_enough} on.click={play.plan_next_afternoon()}>
        "Next afternoon"
      </button>
    }
    <GoPicking/>
  </div>
  <GranWouldHave/>
}

// This comes after the usual buttons, since a press that's meant for them could cost a rosette.
view GranWouldHave() {
  <div class="hindsight">
    <button class="link" class.waiting={play.is_just_home} on.click={play.ask_gran_about_page()}>
      "What would Gran have tried?"
    </button>
    match play.gran_answer {
      some(:different(compared)) => {
        <p>{words.grans_setup(play.level, compared.plan)}</p>
        <p>{words.most_left(compared)}</p>
      }
      some(:the_same) => <p>"Gran would have done the same."</p>
      some(:no_idea) => <p>"Gran would have thought of nothing that could tell you more."</p>
      none => if play.game.picking is none and not play.game.was_helped {
        <small class="muted">"Before the picking, her advice costs the third rosette."</small>
      }
    }
  </div>
}
