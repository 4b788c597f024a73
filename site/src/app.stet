// A game in which the player walks a papier-mache mayor, whose springy head makes the laws.
import widgets/dialog { ConfirmDialog }
import ./game
import ./keys
import ./rules/carnival { Carnival }
import ./rules/newspaper
import ./rules/parade { Parade }
import ./rules/spring { Spring }
import ./saved
import ./screens/front_page { MorningAfter }
import ./screens/poster { Poster }
import ./screens/result { ElectionResult }
import ./screens/stage { Stage }
import ./screens/street { Street }

// No handler moves the head. Only the passing of time does, through the walker.
claim never uses Carnival.tick except [game.march]
claim never uses Parade.tick except [Carnival.tick]
claim never uses Spring.after except [Parade.tick]

// No handler can end the wait after a pause, short of starting over or leaving. Only a move does.
claim never uses Carnival.go_on except [game.go_on]

// No screen can make up a parade or a paper of its own.
claim never uses Parade.new except [
  Carnival.new,
  Carnival.start,
  Carnival.serve,
  Carnival.go_to_poster,
]

claim never uses newspaper.print except [Carnival.go_to_press, Carnival.approval]

// Only a single parade earns a best rating, and only a term's parade is entered in the term.
claim before saved.record_approval(_, approval) { Carnival.approval returned some(approval) }

claim before saved.enter_parade(minutes) { Carnival.minutes returned some(minutes) }

// A term is only forgotten once it's over, or the player has agreed to resign.
claim before saved.forget_term(term) { term.next_day() is none or dialog.confirm returned true }

view Page() {
  <main class="light" on.keydown={keys.press(event)} on.keyup={keys.release(event)}>
    match game.phase {
      :choosing => <div class="lobby"><Stage/><Poster/><ConfirmDialog/></div>
      :marching | :paused | :waiting => <Street/>
      :reading(paper) => <MorningAfter paper={paper}/>
      :facing_voters(election) => <ElectionResult election={election}/>
    }
  </main>
}
