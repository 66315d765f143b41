// The hiss of the jets, the clank of a lid or a valve, and the chime of a delivery. It's off until
// asked for.
import browser
import shading { random }
import ./game/session { Status }
import ./rules/water_main { fully_open }

const noise_samples = 88_200

data Speaker { context: AudioContext, hiss: BiquadFilterNode }

type Cue = clank | chime

var speaker: Speaker? = none

pub live is_on = @speaker is not none

pub fn toggle(status: Status) {
  if @speaker.take() is some(playing) {
    await playing.context.close()
  } else if window.supports("AudioContext") {
    context = AudioContext()
    @speaker = Speaker { context, hiss: start_hiss(context, hiss_pitch(status)) }
  }
}

// Sounds whatever has changed from one status to the next.
pub fn follow(before: Status, now: Status) {
  output = @speaker else return
  output.hiss.frequency.set_target_at_time(hiss_pitch(now), output.context.current_time, 0.3)
  match cue_for(before, now) else return {
    :clank => for pitch in [170.0, 263.0] { ring(output.context, pitch, 0, 0.15) }
    :chime => for k, pitch in [523.3, 659.3, 784.0, 1046.5] {
      ring(output.context, pitch, F64(k) * 0.1, 0.9)
    }
  }
}

fn cue_for(before: Status, now: Status) -> Cue? {
  if delivered(now) > delivered(before) { return :chime }
  if now.holes != before.holes { :clank } else { none }
}

fn delivered(status: Status) -> Int { status.parcels.count(parcel => parcel.stage == :delivered) }

// The higher the pressure, the shriller the water is.
fn hiss_pitch(status: Status) -> F64 {
  quarters = status.holes.filter(hole => not hole.has_lid).sum(hole => hole.setting)
  600 + 1800 / max(F64(quarters) / fully_open, 1)
}

fn start_hiss(context: AudioContext, pitch: F64) -> BiquadFilterNode {
  noise = AudioBuffer(length: noise_samples, sample_rate: 44_100)
  noise.copy_to_channel(List.filled_by(noise_samples, k => (random(k) - 0.5) * 0.12), 0)
  source = AudioBufferSourceNode(context, buffer: noise, loop_value: true)
  filter = BiquadFilterNode(context, q: 0.5, frequency: pitch, type: :bandpass)
  source.connect(filter)
  filter.connect(context.destination)
  source.start()
  filter
}

fn ring(context: AudioContext, pitch: F64, delay: F64, seconds: F64) {
  start = context.current_time + delay
  tone = OscillatorNode(context, frequency: pitch, type: :triangle)
  volume = GainNode(context)
  volume.gain.set_value_at_time(0.12, start)
  volume.gain.exponential_ramp_to_value_at_time(0.001, start + seconds)
  tone.connect(volume)
  volume.connect(context.destination)
  tone.start(start)
  tone.stop(start + seconds)
}

test "a lid clanks, a delivery chimes once, and the clock is silent" {
  first = session.Session(0).status()
  var covered = copy first, done = copy first
  covered.holes[1].has_lid = true
  done.parcels[0].stage = :delivered
  expect cue_for(first, covered) == :clank and cue_for(first, done) == :chime
  expect cue_for(done, Status { ..done, seconds: 9 }) is none
}
