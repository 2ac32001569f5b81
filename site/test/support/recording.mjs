// What was seen and heard in the studio. Times are in milliseconds, as they reach the eye and ear.

// Each tooth's distance from the keynote, in semitones.
const scale = [-5, -3, -1, 0, 2, 4, 5, 7, 9, 11, 12, 14];

export class Recording {
  constructor({ frames, latency, rate, samples }) {
    Object.assign(this, { frames, latency, rate });
    this.samples = new Float32Array(new Uint8Array(Buffer.from(samples, "base64")).buffer);
  }

  between(from, to) {
    const index = (time) => Math.max(0, Math.round(((time - this.latency) * this.rate) / 1000));
    return this.samples.subarray(index(from), index(to));
  }

  peak(from, to) {
    return this.between(from, to).reduce((most, sample) => Math.max(most, Math.abs(sample)), 0);
  }

  firstHeard(from, level = 0.01) {
    const index = this.between(from, Infinity).findIndex((sample) => Math.abs(sample) > level);
    return index < 0 ? Infinity : Math.max(from, this.latency) + (1000 * index) / this.rate;
  }

  // The frame in which each touch lands. If the picture waits there, it's the frame that moves on.
  touches(from, to) {
    return this.frames
      .filter((it, i) => it.tooth >= 0 && it.noteCount !== this.frames[i - 1]?.noteCount)
      .filter((it) => from < it.time && it.time <= to)
      .map((first) => {
        const later = this.frames.filter((it) => it.time > first.time);
        const moved = later.find((it) => it.place !== first.place);
        return moved === later[0] ? first : moved;
      });
  }

  // The amplitude of a MIDI pitch.
  strength(pitch, from, to) {
    const samples = this.between(from, to);
    const stride = (2 * Math.PI * 440 * 2 ** ((pitch - 69) / 12)) / this.rate;
    const sum = (wave) => samples.reduce((total, it, i) => total + it * wave(stride * i), 0);
    return (2 * Math.hypot(sum(Math.cos), sum(Math.sin))) / samples.length;
  }

  // What a touch should sound like, going by the picture. A tooth rings an octave above its written
  // note, and the gap whistles two octaves above.
  pitchOf(touch, keynote) {
    const written = keynote + scale[touch.tooth];
    if (touch.timbre === "whistle") return written + 24;
    const midway = this.frames.find((frame) => frame.time >= touch.time + 60);
    return written + 12 + (touch.timbre === "sour" ? midway.cents / 100 : 0);
  }

  // Finds a touch's note: how loud it is, how many cents off, and how long after the touch it begins.
  listenFor(touch, keynote) {
    const pitch = this.pitchOf(touch, keynote);
    const level = (cents) => this.strength(pitch + cents / 100, touch.time + 34, touch.time + 94);
    const rise = (time) => this.strength(pitch, time, time + 30) - this.strength(pitch, time - 30, time);

    // A tooth is struck, but a whistle swells, so it rises fastest a little after it begins.
    const swell = touch.timbre === "whistle" ? 20 : 0;
    return {
      level: level(0),
      cents: best(-250, 250, 5, level),
      lag: best(-96, 96, 4, (lag) => rise(touch.time + lag)) - swell,
    };
  }
}

function best(from, to, stride, score) {
  const choices = Array.from({ length: (to - from) / stride + 1 }, (_, i) => from + i * stride);
  const scores = choices.map(score);
  return choices[scores.indexOf(Math.max(...scores))];
}
