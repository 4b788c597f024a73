// The band's march, and the noises that the parade sets off.
import ../game
import ../rules/proposal { Outcome }
import ../saved
import ./instruments { Instrument }

// A bar of four beats lasts as long as one nod, so a player can time a stop by ear.
const beat_length = 275ms

// A zero is a rest.
const melody: [Int] = [
  67, 0, 72, 76, 79, 76, 72, 0, 74, 0, 71, 74, 77, 74, 71, 0,
  67, 0, 71, 74, 77, 79, 77, 74, 76, 72, 67, 76, 72, 0, 72, 0,
]

// These are the roots of the chords, one for each bar.
const chords: [Int] = [48, 48, 43, 43, 43, 43, 48, 48]

fn play(instrument: Instrument, pitches: [Int], spacing: F64 = 0.0) {
  if saved.is_muted { return }
  for i, pitch in pitches { instruments.play(instrument, pitch, delay: F64(i) * spacing) }
}

fn play_beat(beat: Int) {
  root = chords[beat / 4]
  match beat % 4 {
    0 => play(:tuba, [root])
    2 => play(:tuba, [root - 5])
    else => play(:horn, [root + 16, root + 19])
  }

  if melody[beat] != 0 { play(:cornet, [melody[beat]]) }
}

fn play_reaction(outcome: Outcome) {
  match outcome {
    :wise => play(:bell, [79, 84, 88, 91], spacing: 0.07)
    :dither => play(:bell, [62, 66], spacing: 0.2)
    :blunder => play(:trombone, [58, 56, 53], spacing: 0.25)
  }
}

// This draws nothing, and plays for as long as it's on the page.
pub view Soundtrack() {
  live outcomes = game.parade.petitions.filter_map(petition => petition.outcome())
  live geese_startled = game.parade.geese_startled()

  task play_march {
    run while game.phase is :marching and game.parade.is_under_way()

    loop {
      for beat in 0..melody.size {
        play_beat(beat)
        await sleep(beat_length)
      }
    }
  }

  task react {
    restart on @outcomes

    if @outcomes.last() is some(outcome) { play_reaction(outcome) }
  }

  task honk {
    restart on @geese_startled

    if @geese_startled > 0 { play(:goose, [63, 62], spacing: 0.2) }
  }
}
