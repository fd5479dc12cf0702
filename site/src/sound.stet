// The scratch of the nib, and a few notes for what happens to it. All of it is synthesized.
import browser
import random
import storage
import ./run { Event }

data Audio { context: AudioContext, scratch_tone: BiquadFilterNode, scratch_volume: GainNode }

var audio: Audio? = none

live muted = storage.slot("muted", false)
pub live is_muted = @muted.value

pub fn toggle() { @muted.set(not @is_muted) }

// A browser allows sound only from a click or a key press, so each of those calls this.
pub fn wake() {
  if @audio is some(existing) {
    if existing.context.state != :running { resume(existing.context) }
  } else if window.supports("AudioContext") {
    @audio = new_audio()
  }
}

action resume(context: AudioContext) {
  overlap if running

  // If the browser refuses, the game is silent until the next press tries again.
  await context.resume() catch _ { return }
}

fn new_audio() -> Audio {
  context = AudioContext()
  var chance = random.new(1)
  noise = AudioBuffer(length: 44_100, sample_rate: 44_100)
  noise.copy_to_channel(List.filled_by(44_100, _ => F32(chance.float() * 2.0 - 1.0)), 0)
  hiss = AudioBufferSourceNode(context, buffer: noise, loop_value: true)
  scratch_tone = BiquadFilterNode(context, type: :bandpass, q: 1.2)
  scratch_volume = GainNode(context, gain: 0)
  hiss.connect(scratch_tone)
  scratch_tone.connect(scratch_volume)
  scratch_volume.connect(context.destination)
  hiss.start()
  Audio { context, scratch_tone, scratch_volume }
}

// A broad stroke is louder and lower. The sound dies away unless this is called again.
pub fn scratch(breadth: F64) {
  if @is_muted { return }
  sound = @audio else return
  now = sound.context.current_time
  sound.scratch_tone.frequency.set_target_at_time(4600.0 - 3000.0 * breadth, now, 0.03)
  sound.scratch_volume.gain.cancel_scheduled_values(now)
  sound.scratch_volume.gain.set_target_at_time(0.015 + 0.06 * breadth, now, 0.02)
  sound.scratch_volume.gain.set_target_at_time(0, now + 0.04, 0.03)
}

// Frequencies in hertz, to play one after another.
table tune_for(event: Event) -> List<F64> {
  :dipped(_)   => [392.0, 587.3]
  :passed_gate => [1174.7, 1568.0]
  :smeared     => [155.6, 146.8]
  :ran_dry     => [293.7, 233.1, 196.0]
  :ended_line  => [587.3, 784.0, 987.8]
  :finished    => [392.0, 493.9, 587.3, 784.0, 987.8, 1174.7]
}

pub fn announce(event: Event) {
  if @is_muted { return }
  context = @audio?.context else return
  for i, frequency in tune_for(event) {
    pluck(context, frequency, context.current_time + F64(i) * 0.08)
  }
}

fn pluck(context: AudioContext, frequency: F64, start: F64) {
  string = OscillatorNode(context, frequency: frequency, type: :triangle)
  volume = GainNode(context, gain: 0)
  volume.gain.set_target_at_time(0.1, start, 0.004)
  volume.gain.set_target_at_time(0, start + 0.02, 0.12)
  string.connect(volume)
  volume.connect(context.destination)
  string.start(start)
  string.stop(start + 1.0)
}
