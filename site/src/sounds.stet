// The game's noises, which are all made from tones and filtered hiss.
import browser
import random
import storage

live muted = storage.slot("muted", false)
pub live is_muted = @muted.value

pub fn toggle() { @muted.set(not @is_muted) }

pub fn save_refused_choice() {
  if @muted.has_failed { @muted.set(@is_muted) }
}

data Speaker { context: AudioContext, hiss: AudioBuffer }

// A browser allows sound only after a click or a key press, so this is made for the first noise.
var made: Speaker? = none

fn speaker() -> Speaker? {
  if @is_muted or not window.supports("AudioContext") { return none }
  if @made is none {
    context = AudioContext()
    hiss = AudioBuffer(length: 44_100, sample_rate: 44_100)
    var rng = random.new(1)
    hiss.copy_to_channel(Float32Array(List.filled_by(44_100, _ => F32(2.0 * rng.float() - 1.0))), 0)
    @made = Speaker { context, hiss }
  }

  @made
}

pub fn notch() { rasp(2400.0, volume: 0.12, length: 0.025) }

pub fn scrape() {
  rasp(4200.0 + F64(Random.below(2400)), volume: 0.14, length: 0.09)
}

// The ticks come closer together as the crack runs, and then the slab gives way.
pub fn crack(length: F64) {
  for tick in 0..14 {
    delay = length * (F64(tick) / 14.0).sqrt()
    rasp(2600.0 + F64(Random.below(3000)), volume: 0.3, length: 0.02, delay: delay)
  }

  rasp(1900.0, volume: 1.0, length: 0.14, delay: length)
  tone(150.0, volume: 0.35, length: 0.12, delay: length)
}

pub fn cheer() {
  for index, pitch in [523.25, 659.25, 783.99, 1046.5] {
    tone(pitch, volume: 0.16, length: 0.9, delay: 0.11 * F64(index))
  }
}

pub fn grumble() {
  tone(196.0, volume: 0.2, length: 0.3)
  tone(155.56, volume: 0.2, length: 0.55, delay: 0.2)
}

fn tone(pitch: F64, volume: F64 = 0.2, length: F64 = 0.2, delay: F64 = 0.0) {
  context = speaker()?.context else return
  start = context.current_time + delay
  source = OscillatorNode(context, frequency: pitch, type: :triangle)
  source.connect(fade(context, volume, start, length))
  source.start(start)
  source.stop(start + length)
}

fn rasp(pitch: F64, volume: F64 = 0.2, length: F64 = 0.2, delay: F64 = 0.0) {
  Speaker { context, hiss } = speaker() else return
  start = context.current_time + delay
  source = AudioBufferSourceNode(context, buffer: hiss)
  filter = BiquadFilterNode(context, frequency: pitch, type: :bandpass)
  source.connect(filter)
  filter.connect(fade(context, volume, start, length))
  source.start(start, F64(Random.below(80)) / 100.0, length)
}

fn fade(context: AudioContext, volume: F64, start: F64, length: F64) -> GainNode {
  fader = GainNode(context)
  fader.gain.set_value_at_time(volume, start)
  fader.gain.exponential_ramp_to_value_at_time(0.001, start + length)
  fader.connect(context.destination)
  fader
}
