// The proposals that are waiting for a parade, in the order that they'll come up.
import random
import ./proposal { Merit, Proposal }
import ./proposals

pub type Postbag { waiting: List<Proposal> }

pub fn Postbag.new(seed: Int) -> Postbag {
  var waiting = proposals.all
  var generator = random.new(seed)
  generator.shuffle(edit waiting)
  Postbag { waiting }
}

// A proposal goes to the back once it's drawn, so that no joke comes round sooner than it has to.
pub fn Postbag.draw(edit self, merit: Merit) -> Proposal {
  position = @waiting.find_where(it => it.merit == merit) else panic("a merit has no proposals")
  drawn = @waiting.remove(position)
  @waiting.push(drawn)
  drawn
}
