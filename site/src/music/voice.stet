// One oscillator or one hiss, with its envelope. Every sound on the page is a few of these.
import math { pi, tau }

// A tone is made by frequency modulation. `ratio` chooses its overtones and `brightness` their
// strength. A noise is filtered around the pitch, more narrowly as `focus` grows.
pub type Source = tone(ratio: F64, brightness: F64) | noise(focus: F64)

// Times are in seconds, and each is the time to get about two thirds of the way.
pub data Patch {
  source: Source,
  level: F64,
  transpose: Int = 0,
  attack: F64 = 0.001,
  decay: F64 = 10.0,
  release: F64 = 0.03,
  mellowing: F64 = 10.0,  // How long the overtones last.
  glide_from: F64 = 1.0,  // The first frequency, as a multiple of the final one.
  glide_time: F64 = 0.05,
}

// A patch that has been asked to play. `pan` is from -1 on the left to 1 on the right.
pub data Request { patch: Patch, pitch: Int, delay: F64, held_for: F64, loudness: F64, pan: F64 }

// A stretch of sound in stereo.
pub data Samples { left: List<F32>, right: List<F32> }

pub type Voice {
  request: Request,
  sample_rate: F64,
  age: Int,  // In samples. It's negative until the sound begins.
  level: F64,
  glide: F64,
  gain: F64 = 0.0,
  overtones: F64 = 1.0,
  phase: F64 = 0.0,
  hiss: Hiss,
}

const inaudible = 0.0003

pub fn hertz(pitch: Int) -> F64 { 440.0 * (F64(pitch - 69) / 12.0).exp2() }

pub fn Voice.new(request: Request, sample_rate: F64, noise_seed: u32) -> Voice {
  Voice {
    request,
    sample_rate,
    age: (-request.delay * sample_rate).to_int_clamped(),
    level: request.patch.level * request.loudness,
    glide: request.patch.glide_from - 1.0,
    hiss: Hiss { bits: noise_seed | 1 },
  }
}

pub fn Voice.is_spent(self) -> Bool {
  @gain < inaudible and (@level < inaudible or F64(@age) > @request.held_for * @sample_rate)
}

// What's left, after one sample, of something that fades in this time.
fn Voice.fading(self, seconds: F64) -> F64 { (-1.0 / (seconds * @sample_rate)).exp() }

// Adds this voice to `out`. `bend` multiplies the frequency at each sample, unless it's empty.
pub fn Voice.play(edit self, edit out: Samples, bend: [F64]) {
  Request { patch, pitch, held_for, pan, .. } = @request
  (attack, release) = (@fading(patch.attack), @fading(patch.release))
  (decay, mellowing) = (@fading(patch.decay), @fading(patch.mellowing))
  gliding = @fading(patch.glide_time)
  (left, right) = (((1.0 - pan) / 2.0).sqrt(), ((1.0 + pan) / 2.0).sqrt())
  true_stride = hertz(pitch + patch.transpose) / @sample_rate

  for i in 0..out.left.size {
    @age += 1
    if @age <= 0 { continue }
    is_held = F64(@age) < held_for * @sample_rate
    @gain = if is_held { @level + (@gain - @level) * attack } else { @gain * release }
    @level *= decay
    @overtones *= mellowing
    @glide *= gliding

    stride = true_stride * (1.0 + @glide) * (if bend.is_empty() { 1.0 } else { bend[i] })
    sample = @gain * @next_sample(stride)
    out.left[i] += F32(sample * left)
    out.right[i] += F32(sample * right)
  }
}

// `stride` is the frequency, in cycles to a sample.
fn Voice.next_sample(edit self, stride: F64) -> F64 {
  match @request.patch.source {
    // At a low sample rate, as on a headset, more of the noise falls within the filter's band.
    :noise(focus) => @hiss.next(stride, focus) * (@sample_rate / 48000.0).sqrt()
    :tone(ratio, brightness) => {
      @phase += stride
      sine(@phase + brightness / tau * @overtones * sine(@phase * ratio))
    }
  }
}

// A sine that's good to a thousandth, and quick enough to call a million times a second.
fn sine(cycles: F64) -> F64 {
  from_middle = 0.5 - (cycles - cycles.floor())
  parabola = from_middle * (8.0 - 16.0 * from_middle.abs())
  parabola * (0.775 + 0.225 * parabola.abs())
}

// White noise, through a state-variable band-pass filter.
type Hiss { bits: u32, low: F64 = 0.0, band: F64 = 0.0 }

fn Hiss.next(edit self, stride: F64, focus: F64) -> F64 {
  @bits ^= @bits <<% 13
  @bits ^= @bits >> 17
  @bits ^= @bits <<% 5
  white = F64(@bits) / 2147483648.0 - 1.0

  // The filter would blow up if it were tuned any higher than this.
  tuning = min(2.0 * pi * stride, 0.95)
  @low += tuning * @band
  @band += tuning * (white - @low - @band / focus)
  @band
}
