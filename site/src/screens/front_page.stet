// The next morning's newspaper.
import ../art/face { SprungHead }
import ../game
import ../rules/head { Answer }
import ../rules/newspaper { Newspaper, Story }
import ../rules/proposal { Outcome }
import ../saved
import ../wording
import ./book { BookButton }
import ./opinion { Opinion }
import ./stars { Stars }

const paper_name = "The Wobbling Bugle"

pub view MorningAfter(paper: Newspaper) {
  <div class="breakfast-table" tabindex="-1" autofocus>
    <div class="paper">
      <header>
        <h1>{paper_name}</h1>
        <p class="dateline">
          <span>"{game.day.morning_after} morning"</span>
          <span>"{game.day.title}: all {paper.stories().size} decisions"</span>
          <span>"One penny"</span>
        </p>
      </header>
      <div class="stories">
        for rank, story in paper.front_page {
          if rank == 0 {
            <LeadStory story={story}/>
            <Poll paper={paper}/>
          } else {
            <article class="story"><Report story={story}/></article>
          }
        }
        <InBrief paper={paper}/>
      </div>
      if not paper.court_of_appeal.is_empty() { <CourtOfAppeal stories={paper.court_of_appeal}/> }
    </div>
    <NextSteps paper={paper}/>
  </div>
}

view CourtOfAppeal(stories: List<Story>) {
  <section class="court" aria-labelledby="court-title">
    <h2 id="court-title">"Court of Appeal"</h2>
    <div class="stories">
      for story in stories { <article class="story"><Report story={story}/></article> }
    </div>
  </section>
}

view Report(story: Story) {
  <p class="kicker">
    <strong class="ruling tag {story.answer.name}">{wording.ruling(story.answer)}</strong>
    <Opinion outcome={story.outcome()}/>
    if story.appeal_against is not none { <span class="appeal">"Appeal"</span> }
  </p>
  <h2>{story.headline()}</h2>
  <p>
    "No. {story.position + 1}, from {story.proposal.petitioner}: "
    <q>{story.proposal.plea}</q>
  </p>
  if story.appeal_against is some(earlier) {
    <p class="appeal-result">{wording.appeal_result(earlier, story.answer)}</p>
  }
  <p class="evidence">"Nod {story.head.nod.percent()}%, shake {story.head.shake.percent()}%"</p>
}

view LeadStory(story: Story) {
  <article class="story lead">
    <svg viewBox="-150 -280 320 320" role="img" aria-label="The mayor at the moment of decision">
      <g class="inked">
        <ellipse cy="62" rx="92" ry="62" fill="#d63a49"/>
        <ellipse cy="4" rx="54" ry="14" fill="#fffaf0"/>
      </g>
      <SprungHead head={story.head}/>
    </svg>
    <div>
      <Report story={story}/>
      <p>"{eyewitness(story.answer)} {reaction(story.outcome())}"</p>
    </div>
  </article>
}

table eyewitness(answer: Answer) -> Str {
  :approved  => "The mayor was clearly seen to nod, and went on agreeing some way down the street."
  :rejected  => "The mayor shook his head, smiling broadly throughout."
  :undecided => "The mayor gazed ahead and went by without blinking."
}

table reaction(outcome: Outcome) -> Str {
  :wise    => "“I meant to do that,” said a voice from his waistcoat."
  :dither  => "“Was that one of them?” asked a voice from his waistcoat."
  :blunder => "“Oh no, no, no,” said a voice from his waistcoat."
}

view Poll(paper: Newspaper) {
  live approval = paper.approval()

  <aside class="poll">
    <h3>"Mayor’s approval"</h3>
    <p class="approval">"{@approval}%"</p>
    <p class="rating"><Stars approval={@approval}/></p>
    <p class="reputation">{newspaper.reputation(@approval)}</p>
    <p class="tally">
      "{paper.count(:wise)} wise, {paper.count(:dither)} dithered, {paper.count(:blunder)} blundered"
    </p>
  </aside>
}

view InBrief(paper: Newspaper) {
  <aside class="in-brief">
    <h3>"In brief"</h3>
    <p>
      match paper.geese_startled {
        0 => "No geese were inconvenienced."
        1 => "A goose is consulting its lawyer."
        else => "{paper.geese_startled} geese are consulting a lawyer."
      }
    </p>
    <p>
      match paper.shoves {
        0 => "The band kept a respectful distance."
        1 => "The band walked into the mayor once."
        else => "The band walked into the mayor {paper.shoves} times."
      }
    </p>
    <p class="evidence">"Please save this paper. It may be next year’s mayor."</p>
  </aside>
}

fn as_text(paper: Newspaper) -> Text {
  headlines = paper.stories().map(story => "{wording.mark(story.outcome())} {story.headline()}")
  "{paper_name}: mayor’s approval at {paper.approval()}%\n" + headlines.join("\n")
}

view NextSteps(paper: Newspaper) {
  var copy_label = "Copy the headlines"

  action copy_headlines() {
    skip if running

    @copy_label = if await Clipboard.write(as_text(paper)) { "Copied" } else { "Couldn’t copy" }
  }

  <div class="next-steps">
    if game.term is none {
      if game.day.next_single() is some(next) {
        <button class="primary" on.click={game.start(next)}>"Next: {next.title}"</button>
      }
      <button on.click={game.restart()}>"Walk it again"</button>
    } else if saved.current_term is some(term) {
      <button class="primary" on.click={game.continue_term()}>
        if term.next_day() is some(next) { "Next: {next.title}" } else { "Next: The election" }
      </button>
      <BookButton term={term}/>
    }
    <button on.click={game.go_to_poster()}>"All parades"</button>
    <button on.click={copy_headlines()}>{@copy_label}</button>
  </div>
}
