// The state of the game, and the loop that moves it on.
import ./input
import ./rules/day { Day }
import ./rules/parade { Parade }
import ./rules/postbag { Postbag }
import ./rules/units { ticks_per_second }

const tick_ms = 1000.0 / F64(ticks_per_second)

// After a stall, the parade carries on from where it was and doesn't leap ahead.
const longest_frame_ms = 100.0

pub var parade = first_parade()

fn first_parade() -> Parade {
  var postbag = Postbag(Random.below(1_000_000))
  Day.market.parade(edit postbag)
}

task march {
  var last_frame = await Window.next_frame()
  var owed_ms = 0.0
  loop {
    now = await Window.next_frame()
    owed_ms += min(now - last_frame, longest_frame_ms)
    last_frame = now
    while owed_ms >= tick_ms {
      @parade.tick(input.controls)
      owed_ms -= tick_ms
    }
  }
}
