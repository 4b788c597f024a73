// The first screen, which explains the game and offers a term or the three single parades.
import ../game
import ../rules/day { Day, single_days }
import ../saved
import ./book { BookButton }
import ./stars { Stars }

table teaser(day: Day) -> Str {
  :market     => "Start here, with a gentle stroll."
  :goose_fair => "Geese in the road, and a trap."
  :lanterns   => "A packed route and a quick band."
  :polling    => "No hints from the clerk."
}

pub view Poster() {
  <section class="poster">
    <header>
      <p class="presents">"The Little Wobbling Carnival presents"</p>
      <h1>"The Mayor " <span>"Nods Along"</span></h1>
    </header>
    <p class="pitch">
      "You are the legs inside a papier-mache mayor. Whatever his head is doing as he passes a petition becomes law."
    </p>
    <ul class="lessons">
      <li>
        <strong class="tag approved">"Nod"</strong>
        <span>"Hold " <kbd>"→"</kbd> " to walk, and let go to stop short."</span>
      </li>
      <li>
        <strong class="tag rejected">"Shake"</strong>
        <span>"Sidestep with " <kbd>"↑"</kbd> " or " <kbd>"↓"</kbd> "."</span>
      </li>
      <li>
        <strong class="tag undecided">"Steady"</strong>
        <span>"Walk evenly, and he’ll settle. Eventually."</span>
      </li>
    </ul>
    <Office/>
    <div class="days">
      for day in single_days { <Ticket day={day}/> }
    </div>
  </section>
}

view Office() {
  <div class="office">
    if saved.current_term is some(term) {
      <button class="primary" autofocus on.click={game.continue_term()}>"Continue the term"</button>
      <BookButton term={term}/>
      <button on.click={game.resign()}>"Resign"</button>
      <p>
        if term.next_day() is some(day) {
          "Next is {day.title}. {teaser(day)}"
        } else {
          "The votes are in."
        }
      </p>
    } else {
      // The focus goes to the ticket of the day that was last played, or here if that day has none.
      <button class="primary" autofocus={not game.day.kind.is_single} on.click={game.begin_term()}>
        "Serve a term"
      </button>
      <p>"Four parades, and then the voters. Or walk just one:"</p>
    }
  </div>
}

view Ticket(day: Day) {
  <button
    class="plain ticket {day.name}"
    autofocus={day == game.day and saved.current_term is none}
    on.click={game.start(day)}
  >
    <span class="weekday">{day.weekday}</span>
    <strong>{day.title}</strong>
    <span class="teaser">{teaser(day)}</span>
    <span class="best">
      if saved.best_approval(day) is some(best) {
        <Stars approval={best}/> " {best}%"
      } else {
        "Play"
      }
    </span>
  </button>
}
