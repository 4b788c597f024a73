// One parade, from the first step to the town hall.
import ./head { Head }
import ./petition { Petition }
import ./units { meter }
import ./walker { Controls, Walker }

// The town hall is this far beyond the last petition.
const last_stretch = 7 * meter

// Other files can't write these fields, and `tick` is the only function that changes them.
pub type Parade {
  pub readonly petitions: List<Petition>,
  pub readonly length: Int,
  pub readonly walker: Walker = Walker {},
  pub readonly head: Head = Head {},
}
  // The petitions that have been heard are exactly those that the mayor has passed.
  claim every petition in @petitions {
    (petition.heard is not none) == (petition.at <= @walker.distance)
  }
  claim every petition in @petitions { petition.at <= @length }

pub fn Parade.new(petitions: [Petition]) -> Parade {
  claim result.petitions.size == petitions.size
  claim every i in 0..petitions.size { result.petitions[i].proposal == petitions[i].proposal }

  var farthest = 0
  for petition in petitions { farthest = max(farthest, petition.at) }

  Parade {
    petitions: petitions.map(petition => Petition { ..petition, heard: none }),
    length: farthest + last_stretch,
  }
}

pub fn Parade.is_over(self) -> Bool { @walker.distance >= @length }

pub fn Parade.tick(edit self, controls: Controls) {
  // The keys never move the head: it depends on nothing but the change in the walker's speed.
  claim @head == (old @head).after(@walker.jolt_since(old @walker))

  // A petition keeps the head of the tick in which it's passed, and nothing else ever changes it.
  claim @petitions.size == old @petitions.size
  claim every i in 0..@petitions.size {
    before = (old @petitions)[i]
    is_passed = old @walker.distance < before.at <= @walker.distance
    @petitions[i] == if is_passed { Petition { ..before, heard: @head } } else { before }
  }

  walker = @walker.after(controls)
  @head = @head.after(walker.jolt_since(@walker))
  @walker = walker

  for edit petition in @petitions {
    if petition.heard is none and petition.at <= walker.distance { petition.heard = @head }
  }
}
