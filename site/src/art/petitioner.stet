// A townsperson with a placard, and the line on the road where the mayor's answer is taken.
import ../rules/head { Answer }
import ../rules/petition { Petition }
import ../rules/units { in_centimeters }
import ../wording
import ./townsfolk { Mood, Person }

const placard_columns = 17

table mood_after(answer: Answer?) -> Mood {
  none             => :hopeful
  some(:approved)  => :delighted
  some(:rejected)  => :crushed
  some(:undecided) => :puzzled
}

table tone(hint: Answer?) -> Literal {
  none             => "impartial"
  some(:approved)  => "approved"
  some(:rejected)  => "rejected"
  some(:undecided) => "undecided"
}

pub view Petitioner(petition: Petition, hint: Answer?) {
  live answer = petition.answer()

  <g class="petitioner" transform="translate({in_centimeters(petition.at)} 0)">
    <g class="chalk {tone(hint)}" class.crossed={@answer is not none}>
      <rect x="-8" y="526" width="16" height="160" rx="6"/>
      if hint is some(wise) { <text x="-22" y="676">{wording.gesture(wise)}</text> }
    </g>
    <ellipse cx="-26" cy="514" rx="34" ry="6" class="shadow"/>
    <rect x="-4" y="180" width="8" height="296" rx="4" fill="#c98f52" class="inked"/>
    <g transform="translate(-30 510) scale(1.2)" class="inked outlined">
      <Person seed={petition.proposal.plea.bytes.sum(byte => Int(byte))} mood={mood_after(@answer)}>
        <path d="M 13 -56 l 12 -8 M -12 -54 q 8 20 37 14" class="limb" stroke="currentColor"/>
      </Person>
    </g>
    <g transform="translate(0 122) rotate(-2)">
      <Placard
        plea={petition.proposal.plea}
        hint={hint}
        is_appeal={petition.appeal_against is not none}
      />
      if @answer is some(given) { <Stamp answer={given}/> }
    </g>
    if petition.outcome() is some(outcome) {
      <text x="260" y="400" class="cry {outcome.name}">{wording.exclamation(outcome)}</text>
    }
  </g>
}

view Placard(plea: Str, hint: Answer?, is_appeal: Bool) {
  live lines = wording.wrap(plea, placard_columns)

  <g class="placard {tone(hint)}">
    <rect x="-140" y="-60" width="280" height="120" rx="10" class="frame inked"/>
    <rect x="-131" y="-51" width="262" height="102" rx="4" fill="#fffaf0"/>
    for row, line in @lines key row { <text y={row * 30 - @lines.size * 15 + 24}>{line}</text> }
    if is_appeal {
      <g class="appeal">
        <rect x="-66" y="54" width="132" height="38" rx="6" class="inked"/>
        <text y="82">"Appeal"</text>
      </g>
    }
  </g>
}

// It lands on the placard's top edge, above the plea and clear of the mayor's hat.
view Stamp(answer: Answer) {
  <g transform="translate(10 -80) rotate(-2)">
    <g class="stamp {answer.name}">
      <rect x="-108" y="-23" width="216" height="46" rx="6"/>
      <text y="11">{wording.ruling(answer)}</text>
    </g>
  </g>
}
