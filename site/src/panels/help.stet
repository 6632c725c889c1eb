// How to play, and how to read the map.
import widgets/dialog
import ../map/markers { Fork, ForkMark, Gate, Milestone, Pips }
import ../map/pencil_marks { HatchingSample, PencilTag }
import ../map/scenery { RoadSample }
import ../map/trails { LineSample }
import ../rules/plan { most_gates }

pub view Help(on.close) {
  <dialog.Dialog class="light help" aria-label="How to play" on.close={on.close()}>
    <h2 tabindex="-1" autofocus>"How to play"</h2>
    <p>
      "Tansy knows where all the blackberries grow, and refuses to tell. But she always walks home by the way that "
      <i>"feels"</i>
      " shortest, and each handful on a lane makes it feel a minute shorter."
    </p>
    <ol>
      <li>
        <b>"Set up an afternoon."</b>
        " Press a place to start her there, and close the gates on up to {most_gates} lanes. You can't cut any place off from home."
      </li>
      <li>
        <b>"Watch her go."</b>
        " If she takes 15 minutes when she could have taken 12, there are at least 3 handfuls on her way. The notebook works out all that follows."
      </li>
      <li>
        <b>"Go picking."</b>
        " You get one walk, and it has to end at home in time. Fill the basket to win."
      </li>
    </ol>
    <p>
      "Each patch has a hedged lane to itself, and no lane feels shorter than a minute. If two ways feel the same, then where they part she heads for the place that's "
      <b>"first in the alphabet"</b>
      "."
    </p>
    <p>
      <b>"Stuck? Pencil in a hunch."</b>
      " The notebook's Patches tab lists the lanes where each patch could still lie. Press one to pencil the patch there, and again to rub it out. The notebook says how many hidings fit your hunch, until it's certain or ruled out. A hunch costs nothing, and Tansy takes no notice of it."
    </p>
    <p>
      <b>"Then test it."</b>
      " While you plan, the map numbers each place from which she could go more than one way. A way settles your hunch if all of its hidings fit, or none do. The marks and the forecast say whether an afternoon will settle it, might or can't. When you go picking, you'll see what your walk gathers if the hunch is right."
    </p>
    <p>
      "A full basket wins a rosette. There's a second if the notebook was sure of it, and a third if you also took no more afternoons than Gran would, without asking her. Every puzzle can be won without guessing."
    </p>
    <p>
      <b>"Learn from Gran."</b>
      " On any page of the diary, press “What would Gran have tried?” to see her setup for that afternoon, and the most hidings that hers and yours could have left. Fewer is better. It's free after the picking, but until then, seeing her setup counts as asking her."
    </p>
    <Key/>
    <footer><button class="primary" on.click={on.close()}>"Got it"</button></footer>
  </dialog.Dialog>
}

pub view Key() {
  <ul class="key" aria-label="Key to the map">
    <Row words="This lane takes 6 minutes, and has from 1 to 3 handfuls. A deeper pink means that berries are likelier.">
      <g transform="translate(0 -7)">
        <Milestone minutes={6}/><Pips fewest={1} most={3} percent_chance={100}/>
      </g>
    </Row>
    <Row words="A road has no hedges, and so no berries. It makes a good yardstick.">
      <RoadSample/>
    </Row>
    <Row words="Press a lane to close its gate, and again to open it.">
      <Gate is_closed={true}/>
    </Row>
    <Row words="You've pencilled the patch of 3 handfuls here. It's only a hunch.">
      <HatchingSample/><PencilTag patch={3}/>
    </Row>
    <Row words="From this place she could go 2 ways, with the gates as they stand.">
      <ForkMark fork={Fork { ways: 2 }}/>
    </Row>
    <Row words="Starting her here will settle your hunch, whichever way she goes.">
      <ForkMark fork={Fork { ways: 2, settling: :will }}/>
    </Row>
    <Row words="Starting her here might settle it, if she goes the right way.">
      <ForkMark fork={Fork { ways: 2, settling: :might }}/>
    </Row>
    <Row words="Starting her here can't settle it, though you'll learn something.">
      <ForkMark fork={Fork { ways: 2, settling: :cannot }}/>
    </Row>
    <Row words="She might come this way.">
      <LineSample line={:dots}/>
    </Row>
    <Row words="She passed up this way, which would have been her choice with no berries.">
      <LineSample line={:passed}/>
    </Row>
    <Row words="After a short basket, this is a walk that would have filled it.">
      <LineSample line={:better}/>
    </Row>
  </ul>
}

view Row(words: Str, children: view()) {
  <li><svg viewBox="-38 -23 76 46" aria-hidden="true">children()</svg>{words}</li>
}
