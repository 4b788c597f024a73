// The strip under the street: what the head is doing, what's coming, and the buttons to walk with.
import icons { Icon }
import ../input { Move }
import ../rules/band { Band, longest_gap }
import ../rules/day { Day }
import ../rules/head { Answer, Head, still_percent }
import ../rules/parade { Parade }
import ../rules/units { in_centimeters, meter }
import ../wording

pub view Dashboard(parade: Parade, day: Day) {
  <footer class="dashboard">
    <Gauges head={parade.head} band={parade.band}/>
    <ClerksNote parade={parade} day={day}/>
    <div class="feet">
      <FootButton move={:up} label="Sidestep up">
        <Icon name={icons.arrow_up}/>"Sidestep"
      </FootButton>
      <FootButton move={:down} label="Sidestep down">
        <Icon name={icons.arrow_down}/>"Sidestep"
      </FootButton>
      <FootButton move={:walk} label="Hold to walk">
        <Icon name={icons.arrow_right}/>"Hold to walk"
      </FootButton>
    </div>
  </footer>
}

view Gauges(head: Head, band: Band) {
  live answer = head.answer()

  <div class="gauges">
    <p>"His head is " <strong class="tag {@answer.name}">{wording.motion(@answer)}</strong></p>
    <Gauge answer={:approved} percent={head.nod.percent()}/>
    <Gauge answer={:rejected} percent={head.shake.percent()}/>
    <BandGauge band={band}/>
  </div>
}

// A narrow street has no room to show the band until it's nearly on him.
view BandGauge(band: Band) {
  <div class="gauge band-gauge" class.shoving={band.is_shoving()}>
    <span>"Band"</span>
    <div class="track">
      <div class="level" style.width="{100 - band.gap * 100 / longest_gap}%"></div>
    </div>
    <span class="gap">"{(in_centimeters(band.gap) / 100.0).to_fixed(1)} m"</span>
  </div>
}

view Gauge(answer: Answer, percent: Int) {
  <div class="gauge {answer.name}">
    <span>{wording.gesture(answer)}</span>
    <div class="track">
      <div class="level" style.width="{percent}%"></div>
      <div class="still-zone" style.width="{still_percent}%"></div>
    </div>
    <span class="reading">"{percent}%"</span>
  </div>
}

view ClerksNote(parade: Parade, day: Day) {
  live next = parade.next_petition()

  <div class="note">
    if @next is some(petition) {
      <span class="distance">"{(petition.at - parade.walker.distance).ceil_div(meter)} m"</span>
    }
    <div role="status">
      if @next is some(petition) {
        proposal = petition.proposal
        <p class="asker">"Next, from {proposal.petitioner}"</p>
        <p class="plea">{proposal.plea}</p>
        <p class="advice">
          if day.hint(petition) is some(wise) {
            <strong class="tag {wise.name}">{wording.gesture(wise)}</strong>
            " {wording.advice(proposal.merit)}"
          } else {
            "It’s {day.title}, so the clerk couldn’t possibly say."
          }
        </p>
      } else {
        <p class="asker">"That was the last petition"</p>
        <p class="plea">"On to the town hall!"</p>
        <p class="advice">"It will all be in tomorrow’s paper."</p>
      }
    </div>
  </div>
}

// The empty on.pointermove keeps the pointer, so that a finger which slides off is still let go.
view FootButton(move: Move, label: Str, children: view()) {
  <button
    class="foot {move.name}"
    class.held={input.is_held(move)}
    aria-label={label}
    tabindex="-1"
    on.pointerdown={input.press_button(event, move)}
    on.pointermove={}
    on.pointerup={input.release_button(event)}
    on.pointercancel={input.release_button(event)}
    on.contextmenu.prevent={}
  >
    children()
  </button>
}
