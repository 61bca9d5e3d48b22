// A made-up fan noise that follows the replay: rushing air, with the hum of the blades under it.
import browser
import icons { Icon }
import random
import ./curves { Percent }
import ./player

const noise_seconds = 3.0

// How quickly the sound follows a change of speed, in seconds.
const glide = 0.3

data Voice { context: AudioContext, air: BiquadFilterNode, hum: OscillatorNode, volume: GainNode }

// A browser allows sound only after a press, so this is made at the first one.
var voice: Voice? = none
var is_listening = false

live heard_speed: Percent = if @is_listening and player.is_playing {
  player.sample.speed
} else {
  0
}

task follow_fan {
  restart on @heard_speed

  if @voice is some(made) { made.glide_to(F64(@heard_speed) / 100.0) }
}

fn Voice.new() -> Voice {
  context = AudioContext()
  air = BiquadFilterNode(context, type: :lowpass)
  hum = OscillatorNode(context, type: :triangle, frequency: 0)
  hum_level = GainNode(context, gain: 0.06)
  volume = GainNode(context, gain: 0)
  noise(context).connect(air)
  air.connect(volume)
  hum.connect(hum_level)
  hum_level.connect(volume)
  volume.connect(context.destination)
  hum.start()
  Voice { context, air, hum, volume }
}

fn noise(context: AudioContext) -> AudioBufferSourceNode {
  buffer =
    AudioBuffer(length: context.sample_rate * noise_seconds, sample_rate: context.sample_rate)
  var dice = random.new(0)
  levels: List<F32> = List.filled_by(buffer.length, _ => F32(dice.float() * 2.0 - 1.0))
  buffer.copy_to_channel(levels, 0)
  source = AudioBufferSourceNode(context, buffer: buffer, loop_value: true)
  source.start()
  source
}

// `share` is the fan's speed, from 0 to 1.
fn Voice.glide_to(self, share: F64) {
  now = @context.current_time
  @air.frequency.set_target_at_time(200.0 + 2200.0 * share, now, glide)
  @hum.frequency.set_target_at_time(320.0 * share, now, glide)
  @volume.gain.set_target_at_time(0.7 * share * share, now, glide)
}

fn toggle() {
  @is_listening = not @is_listening
  if not @is_listening { return }
  if @voice is none and window.supports("AudioContext") { @voice = Voice() }
  player.play()
}

pub view ListenButton() {
  <button aria-pressed={@is_listening} data-heard-speed={@heard_speed} on.click={toggle()}>
    if @is_listening { <Icon name={icons.volume_2}/> } else { <Icon name={icons.volume_x}/> }
    "Listen"
  </button>
}
