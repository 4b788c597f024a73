// The sum that gives his vote, as the result and the statute book both show it.
import ../rules/election { Election }

pub view VoteSum(election: Election, label: Str) {
  <dl class="sum">
    <div><dt>"Approval in the statute book"</dt><dd>"{election.approval}%"</dd></div>
    <div>
      <dt>"Less {election.geese_startled.with_noun("goose", "geese")} startled"</dt>
      <dd>"−{election.geese_startled}"</dd>
    </div>
    <div class="vote"><dt>{label}</dt><dd>"{election.vote()}%"</dd></div>
  </dl>
  <p class="small-print">"It takes 80% to be re-elected, and 95% for a statue."</p>
}
