// What the town thinks of an answer, as the paper and the statute book both mark it.
import ../rules/proposal { Outcome }
import ../wording

pub view Opinion(outcome: Outcome) {
  <span class="opinion {outcome.name}">"{wording.mark(outcome)} {opinion(outcome)}"</span>
}

table opinion(outcome: Outcome) -> Str {
  :wise    => "Wise"
  :dither  => "Dithering"
  :blunder => "A blunder"
}
