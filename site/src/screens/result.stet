// The result of the election.
import ../art/endings { EndingPicture }
import ../game
import ../rules/election { Election, Ending }
import ./book { BookButton }
import ./vote { VoteSum }

table verdict(ending: Ending) -> (Str, Str) {
  :statue     => ("He gets a statue!", "It’s the first time that his head has kept still.")
  :reelected  => ("Re-elected!", "The town will have him again, wobble and all.")
  :goose_wins => ("A goose wins", "Voters say that at least it knows its own mind.")
}

pub view ElectionResult(election: Election) {
  live ending = election.ending()

  <div class="result" tabindex="-1" autofocus>
    <div class="stage"><EndingPicture ending={@ending}/></div>
    <section class="declaration">
      (headline, remark) = verdict(@ending)
      <h1>{headline}</h1>
      <p>{remark}</p>
      <VoteSum election={election} label="His vote"/>
      <div class="choices">
        <button class="primary" on.click={game.end_term()}>"End the term"</button>
        if game.term is some(term) { <BookButton term={term}/> }
      </div>
    </section>
  </div>
}
