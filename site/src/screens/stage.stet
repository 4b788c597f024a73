// The picture of the street, with its prompts. The poster has it as a backdrop.
import ../art/confetti { Confetti }
import ../art/scene { Scene }
import ../game
import ../input

pub view Stage() {
  // No drawing can tilt the head by looking at the keys.
  claim never uses input.is_held

  <div class="stage" class.waiting={game.phase is :waiting}>
    <Scene parade={game.parade} day={game.day} laws={game.laws}/>
    if game.is_at_town_hall { <Confetti/> }
    if game.phase is :marching | :waiting and game.parade.walker.distance == 0 {
      <p class="prompt">"Hold " <kbd>"→"</kbd> " to set off" <small>"Let go to stop"</small></p>
    } else if game.phase is :waiting {
      <p class="prompt go-on" role="status">
        "Hold " <kbd>"→"</kbd> " to go on"
        <small>"or any key or button that walks or sidesteps"</small>
      </p>
    }
  </div>
}
