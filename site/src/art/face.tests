import test_tabs { BoundingBox, BrowserTab, css, wait }
import ../helpers/opening { start }

with test_tabs

fn spread(values: [Int]) -> Int { (values.max() else 0) - (values.min() else 0) }

// How far the nose travels across the face and down it, over the time of one nod.
fn nose_travel(tab: BrowserTab) -> (Int, Int) {
  var across = List<Int>(), down = List<Int>()
  for _ in 0..22 {
    wait(50ms)
    transform = tab.attribute(css(".nose"), "transform") else panic("the nose has no transform")
    words = transform.replace("translate(", "").replace(")", "")
    place = words.split(' ').list().filter_map(word => (try word.to_float()).round().to_int())
    across.push(place[0])
    down.push(place[1])
  }

  (spread(across), spread(down))
}

test "after a stop, the nose goes up and down and not from side to side" {
  tab = start("Market Day")
  tab.key_down("right")
  wait(2s)
  tab.key_up("right")
  wait(1s)
  (across, down) = nose_travel(tab)
  expect across == 0 and down > 40
}

test "after a sidestep, the nose goes from side to side and not up and down" {
  tab = start("Market Day")
  tab.key_down("up")
  wait(400ms)
  tab.key_up("up")
  wait(1s)
  (across, down) = nose_travel(tab)
  expect across > 70 and down == 0
}

fn pixels_between(a: BoundingBox, b: BoundingBox) -> F64 { (a.x - b.x).abs() + (a.y - b.y).abs() }

// The claim on Stage can't see a key that reaches the drawing by way of a var or a style.
test "no key moves the drawn head before his feet have had time to swing it" {
  set_time_limit(120s)
  tab = start("Market Day")
  at_rest = tab.bounding_box(css(".nose"))
  for key in "right left up down shift a b c d e f g h i j k l n o q s t u v w x y z".split(' ') {
    tab.key_down(key)
    wait(20ms)
    expect pixels_between(tab.bounding_box(css(".nose")), at_rest) < 3.0
    tab.key_up(key)
    tab.press("r")
  }

  tab.key_down("up")
  wait(200ms)
  expect pixels_between(tab.bounding_box(css(".nose")), at_rest) > 20.0
}
