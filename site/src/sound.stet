// Each shape of letter has its own pitch, so a word plays its outline.
import browser
import storage
import ./rules/events { Happening }

live muted = storage.slot("muted", false)

pub live is_muted = @muted.value

var audio: AudioContext? = none

pub fn toggle() { @muted.set(not @is_muted) }

// A browser only lets sound start during a click or a key press, so each of those calls this.
pub fn wake() {
  if @audio is none and window.supports("AudioContext") { @audio = AudioContext() }
}

// The pitches to play in turn, in hertz.
fn tune_for(what: Happening) -> List<F64> {
  match what {
    :moved(:small) => [392.0]
    :moved(:tall) => [587.3]
    :moved(:deep) => [261.6]
    :caught(:lantern) => [1174.7, 1568.0]
    :caught(:coin) => [784.0, 1046.5, 1318.5]
    :knocked(_) => [98.0, 73.4]
    :bumped => [196.0]
    :finished_word(_) => [440.0, 523.3]
    :arrived => [392.0, 523.3, 659.3, 784.0, 659.3, 1046.5]
    :sank => [293.7, 261.6, 220.0, 174.6, 146.8, 110.0]
  }
}

pub fn play(what: Happening) {
  context = @audio else return
  if @is_muted { return }
  for i, pitch in tune_for(what) {
    ring(context, pitch, context.current_time + F64(i) * 0.08, is_harsh: what is :knocked(_))
  }
}

fn ring(context: AudioContext, pitch: F64, start: F64, is_harsh: Bool = false) {
  end = start + 0.3
  tone =
    OscillatorNode(context, frequency: pitch, type: if is_harsh { :sawtooth } else { :triangle })
  volume = GainNode(context)
  volume.gain.set_value_at_time(0.09, start)
  volume.gain.exponential_ramp_to_value_at_time(0.001, end)
  tone.connect(volume)
  volume.connect(context.destination)
  tone.start(start)
  tone.stop(end)
}
