// The next morning's paper.
import ./head { Answer, Head }
import ./parade { Parade }
import ./petition { Petition }
import ./proposal { Outcome, Proposal, approval_for, outcome_of }
import ./statute_book { Decision }

// `position` is the petition's place in the parade's list, and `head` is what it saw.
pub data Story {
  key position: Int,
  proposal: Proposal,
  appeal_against: Decision?,
  head: Head,
  answer: Answer,
}

pub fn Story.headline(self) -> Str {
  claim if @answer == :approved { result == @proposal.if_approved }
  claim if @answer == :rejected { result == @proposal.if_rejected }
  claim if @answer == :undecided { result == @proposal.if_undecided }

  @proposal.headline(@answer)
}

pub fn Story.outcome(self) -> Outcome { outcome_of(@proposal.merit, @answer) }

// The worst decisions rank first, and then the earliest.
fn Story.rank(self) -> (Int, Int) { (@outcome().points, @position) }

// Other files can only get one from `print`, and can't alter it.
pub type Newspaper {
  pub readonly front_page: List<Story>,
  pub readonly court_of_appeal: List<Story>,
  pub readonly geese_startled: Int,
  pub readonly shoves: Int,
}

// They're in the order printed.
pub fn Newspaper.stories(self) -> List<Story> { @front_page + @court_of_appeal }

// Bad news sells, so the blunders come first. There's no paper until the parade is over.
pub fn print(parade: Parade) -> Newspaper? {
  claim (result is none) == not parade.is_over()
  claim (result is none) == (parade.walker.distance < parade.length)
  claim if result is some(paper) { is_report_of(paper, parade) }
  claim if result is some(paper) {
    leads_with_the_worst(paper.front_page, paper.court_of_appeal)
  }

  claim if result is some(paper) {
    has_appeals_in_court(paper.front_page, paper.court_of_appeal)
  }

  if not parade.is_over() { return none }
  var stories = List<Story>()
  for position, petition in parade.petitions {
    head = try petition.heard
    Petition { proposal, appeal_against, .. } = petition
    stories.push(Story { position, proposal, appeal_against, head, answer: head.answer() })
  }

  (front_page, court_of_appeal) = lay_out(stories)
  Newspaper {
    front_page,
    court_of_appeal,
    geese_startled: parade.geese_startled(),
    shoves: parade.band.shoves,
  }
}

// Shares the stories between the front page and the Court. An appeal that leads the paper isn't
// printed again in the Court.
fn lay_out(stories: [Story]) -> (List<Story>, List<Story>) {
  proved require every i, story in stories { story.position == i }
  claim is_permutation(result.0 + result.1, stories)
  claim leads_with_the_worst(result.0, result.1)
  claim has_appeals_in_court(result.0, result.1)

  lead = stories.min_by(story => story.rank())?.position
  court = stories.filter(it => it.appeal_against is not none and it.position != lead)
  front = stories.filter(it => it.appeal_against is none or it.position == lead)
  (front.sorted_by(story => story.rank()), court)
}

// Every petition is listed exactly once. No story is made up, and none has an answer that its
// petition didn't get.
pub spec fn is_report_of(paper: Newspaper, parade: Parade) -> Bool {
  lists_each_once = every position in 0..parade.petitions.size {
    paper.stories().count(story => story.position == position) == 1
  }

  lists_each_once and every story in paper.stories() { is_true_of(story, parade) }
}

spec fn is_true_of(story: Story, parade: Parade) -> Bool {
  petition = parade.petitions.get(story.position) else return false
  story.proposal == petition.proposal
    and story.appeal_against == petition.appeal_against
    and petition.heard == story.head
    and story.answer == story.head.answer()
}

// No decision is worse than the lead, and none that's as bad came earlier. That goes for appeals
// too.
spec fn leads_with_the_worst(front: [Story], court: [Story]) -> Bool {
  lead = front.first() else return court.is_empty()
  every story in front + court {
    lead.outcome().points < story.outcome().points
      or (lead.outcome() == story.outcome() and lead.position <= story.position)
  }
}

// The Court has only appeals, in the order of the route. No appeal is anywhere else but the lead.
spec fn has_appeals_in_court(front: [Story], court: [Story]) -> Bool {
  has_only_appeals = every story in court { story.appeal_against is not none }
  is_in_order = every i in 1..court.size { court[i - 1].position < court[i].position }
  has_only_appeals and is_in_order and every i in 1..front.size { front[i].appeal_against is none }
}

pub fn Newspaper.count(self, outcome: Outcome) -> Int {
  @stories().count(story => story.outcome() == outcome)
}

pub fn Newspaper.approval(self) -> Int {
  claim 0 <= result <= 100
  claim (result == 100)
    == every story in @stories() { story.answer == story.proposal.merit.wise_answer }

  approval_for(@stories().map(story => story.outcome()))
}

pub table reputation(approval: Int) -> Str {
  100     => "A statesman for the ages"
  80..=99 => "A good head on his shoulders"
  60..=79 => "Sound, if a little wobbly"
  40..=59 => "Suspected of being hollow"
  20..=39 => "A menace to the public"
  else    => "To be pulped on Tuesday"
}

pub table stars(approval: Int) -> Int {
  100     => 3
  80..=99 => 2
  60..=79 => 1
  else    => 0
}
