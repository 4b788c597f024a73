// A whole visit to the game, from the poster through a parade to its newspaper.
import ./day { Day, last_day }
import ./election { Election }
import ./head { Head }
import ./newspaper { Newspaper, is_report_of }
import ./parade { Parade, hears_only_in_passing }
import ./postbag { Postbag }
import ./term { Minutes, Term, minutes_of }
import ./units { ticks_per_second }
import ./walker { Controls, Walker }

// After a pause the parade is `waiting`, in plain view, until the player makes a move.
pub type Phase =
  | choosing
  | marching
  | paused
  | waiting
  | reading(Newspaper)
  | facing_voters(Election)

// The page keeps one of these, and can only change it by the methods here.
pub type Carnival {
  pub readonly phase: Phase,
  // The poster keeps the day that was last played, for its backdrop and for what it offers first.
  pub readonly day: Day,
  pub readonly parade: Parade,
  // The term as it stood when this parade started. It's none for a single parade.
  pub readonly term: Term? = none,
  postbag: Postbag,
}
  // The paper that's being read is about the parade that was just walked.
  claim if @phase is :reading(paper) { @parade.is_over() and is_report_of(paper, @parade) }
  // Each appeal is against what the book had as this parade started. A single parade has none.
  claim every petition in @parade.petitions {
    if @term is some(term) {
      term.is_true_to_book(petition)
    } else {
      petition.appeal_against is none
    }
  }
  // The bow never waits, so the paper comes out by itself.
  claim if @phase is :waiting { not @parade.is_over() }
  // Only a tick or a fresh start changes the parade, and so the head or a decision.
  claim every method except [tick, start, serve, restart, go_to_poster] { @parade == old @parade }
  claim every method except [start, serve, restart] { @day == old @day }
  // A parade can't join a term, or drop out of one, halfway.
  claim every method except [start, serve, go_to_poster] { @term == old @term }
  // Short of starting over or leaving, nothing moves him backward or takes back a decision.
  claim every method except [start, serve, restart, go_to_poster] {
    @parade.walker.distance >= old @parade.walker.distance
      and every i, before in old @parade.petitions {
        before.heard is none or @parade.petitions.get(i) == before
      }
  }
  // The end of a pause never sets him marching toward a petition by itself.
  claim every method except [start, serve, restart, go_on] {
    if @phase is :marching and not @parade.is_over() { old @phase is :marching }
  }

pub fn Carnival.new(seed: Int) -> Carnival {
  claim is_fresh(result.parade)

  Carnival { phase: :choosing, day: :market, parade: rehearsal(), postbag: Postbag(seed) }
}

spec fn is_fresh(parade: Parade) -> Bool {
  parade.walker == Walker {}
    and parade.head == Head {}
    and every petition in parade.petitions { petition.heard is none }
}

pub fn Carnival.start(edit self, day: Day) {
  claim @phase is :marching and @day == day and is_fresh(@parade) and @term is none

  @phase = :marching
  @day = day
  @parade = day.parade(edit @postbag)
  @term = none
}

// Goes to the term's next unfinished parade, or to its result.
pub fn Carnival.serve(edit self, term: Term) {
  claim if term.next_day() is some(day) {
    @phase is :marching and @day == day
  } else {
    @phase is :facing_voters(count) and election.hold(term) == count
  }

  claim is_fresh(@parade) and @term == term

  if (term.next_day(), term.next_parade()) is (some(day), some(parade)) {
    @phase = :marching
    @day = day
    @parade = parade
  } else {
    @phase = :facing_voters(election.hold(term) else panic("there's a parade left"))
    @parade = rehearsal()

    // The result belongs to the term's last day, even after a reload or a single parade.
    @day = last_day
  }

  @term = term
}

pub fn Carnival.can_restart(self) -> Bool { @term is none or not @parade.is_over() }

pub fn Carnival.restart(edit self) {
  // From the town hall on, a term's parade can't be started over.
  claim if old @term is not none and old @parade.is_over() {
    identical(self, old self)
  } else {
    is_fresh(@parade)
  }

  if not @can_restart() { return }
  if copy @term is some(term) { @serve(term) } else { @start(@day) }
}

pub fn Carnival.pause(edit self) {
  // Leaving the window calls this on every screen, and mustn't take the paper away.
  claim @phase == if old @phase is :marching | :waiting { :paused } else { old @phase }

  if @phase is :marching | :waiting { @phase = :paused }
}

pub fn Carnival.resume(edit self) {
  claim if old @phase is :paused { @phase is :marching | :waiting } else { @phase == old @phase }

  if @phase is :paused {
    @phase = if @parade.is_over() { :marching } else { :waiting }
  }
}

pub fn Carnival.go_on(edit self) {
  claim @phase == if old @phase is :waiting { :marching } else { old @phase }

  if @phase is :waiting { @phase = :marching }
}

pub fn Carnival.go_to_poster(edit self) {
  claim @phase is :choosing and is_fresh(@parade) and @term is none

  @phase = :choosing
  @parade = rehearsal()
  @term = none
}

// Beside the poster, the mayor shows what he can do in a street with no petitions.
fn rehearsal() -> Parade { Parade([], [], Day.market.band_pace) }

table rehearsed_move(half_second: Int) -> Controls {
  4..=7 => Controls {}
  15    => Controls { is_walking: true, sidestep: :up }
  16    => Controls { is_walking: true, sidestep: :down }
  else  => Controls { is_walking: true }
}

pub fn Carnival.tick(edit self, held: Controls) {
  claim @phase == old @phase
  claim if @phase is :paused | :waiting | :reading(_) | :facing_voters(_) {
    @parade == old @parade
  } else {
    @parade.head == (old @parade.head).after(@parade.walker.jolt_since(old @parade.walker))
  }

  // Nothing that's done beside the parade's own tick can change a decision.
  claim hears_only_in_passing(old @parade, @parade)

  // The keys are obeyed as far as the town hall, and ignored during the bow.
  claim before Parade.tick(parade, controls) {
    if old @phase is :marching {
      controls == if parade.is_over() { Controls {} } else { held }
    }
  }

  match @phase {
    :choosing => @parade.tick(rehearsed_move(@parade.ticks * 2 / ticks_per_second % 28))
    :marching => @parade.tick(if @parade.is_over() { Controls {} } else { held })
    :paused | :waiting | :reading(_) | :facing_voters(_) => {}
  }
}

pub fn Carnival.is_at_town_hall(self) -> Bool { @phase is :marching and @parade.is_over() }

// The rating that a single parade's paper will print.
pub fn Carnival.approval(self) -> Int? {
  // Every single parade that's walked to its end is rated. A rehearsal never is, nor a term's.
  claim (result is not none) == (@phase is not :choosing and @term is none and @parade.is_over())

  if @phase is :choosing or @term is not none { return none }
  (try newspaper.print(@parade)).approval()
}

// What a term's parade has to enter in the book.
pub fn Carnival.minutes(self) -> Minutes? {
  claim (result is not none) == (@term is not none and @parade.is_over())
  claim result is none or result == minutes_of(@day, @parade)

  if @term is none { return none }
  minutes_of(@day, @parade)
}

pub fn Carnival.go_to_press(edit self) {
  // Every parade that's walked to its end gets a paper, and a rehearsal never does.
  claim if old @phase is :marching and @parade.is_over() {
    @phase is :reading(_)
  } else {
    @phase == old @phase
  }

  if @is_at_town_hall() and newspaper.print(@parade) is some(paper) { @phase = :reading(paper) }
}
