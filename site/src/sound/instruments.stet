// A small synthesizer, so that the page needs no recordings.
import browser

// `cutoff` is in hertz, and `slide` is how many semitones a note moves by as it sounds.
pub table Instrument | volume: F64 | cutoff: F64 | seconds: F64 | slide: Int {
  tuba               | 0.16        | 320.0       | 0.32         | 0
  horn               | 0.03        | 900.0       | 0.16         | 0
  cornet             | 0.045       | 1900.0      | 0.4          | 0
  bell               | 0.12        | 2600.0      | 0.5          | 0
  trombone           | 0.2         | 800.0       | 0.7          | -2
  goose              | 0.22        | 1700.0      | 0.24         | 4
}

// A browser allows sound only after a click or a key press, so this is made for the first note.
var audio: AudioContext? = none

// `pitch` is a MIDI note number, and `delay` is in seconds.
pub fn play(instrument: Instrument, pitch: Int, delay: F64 = 0.0) {
  if @audio is none and window.supports("AudioContext") { @audio = AudioContext() }
  context = @audio else return
  start = context.current_time + delay
  end = start + instrument.seconds

  tone = OscillatorNode(context, type: :sawtooth)
  tone.frequency.set_value_at_time(hertz(pitch), start)
  tone.frequency.exponential_ramp_to_value_at_time(hertz(pitch + instrument.slide), end)
  muffler = BiquadFilterNode(context, type: :lowpass, frequency: instrument.cutoff)
  envelope = GainNode(context, gain: 0.0)
  envelope.gain.set_value_at_time(0.0, start)
  envelope.gain.linear_ramp_to_value_at_time(instrument.volume, start + 0.02)
  envelope.gain.exponential_ramp_to_value_at_time(0.002, end)

  tone.connect(muffler)
  muffler.connect(envelope)
  envelope.connect(context.destination)
  tone.start(start)
  tone.stop(end)
}

fn hertz(pitch: Int) -> F64 { 440.0 * (2.0).pow(F64(pitch - 69) / 12.0) }

expect hertz(57) == 220.0
