// Measures what was heard. Times are in milliseconds, as they reach the ear.

// Each tooth's distance from the keynote, in semitones.
const scale = [-5, -3, -1, 0, 2, 4, 5, 7, 9, 11, 12, 14];

// A tooth rings an octave above its written note, and the gap whistles two octaves above.
function pitchOf({ tooth, timbre, cents }, keynote) {
  return keynote + scale[tooth] + (timbre === "whistle" ? 24 : 12) + cents / 100;
}

export class Sound {
  constructor(samples, rate, latency = 0) {
    Object.assign(this, { samples, rate, latency });
  }

  between(from, to) {
    const index = (time) => Math.max(0, Math.round(((time - this.latency) * this.rate) / 1000));
    return this.samples.subarray(index(from), index(to));
  }

  peak(from, to) {
    return this.between(from, to).reduce((most, sample) => Math.max(most, Math.abs(sample)), 0);
  }

  firstHeard(from, level = 0.01) {
    const index = this.between(from, Infinity).findIndex((sample) => Math.abs(sample) > level);
    return index < 0 ? Infinity : Math.max(from, this.latency) + (1000 * index) / this.rate;
  }

  // The amplitude of a MIDI pitch.
  strength(pitch, from, to) {
    const samples = this.between(from, to);
    const stride = (2 * Math.PI * 440 * 2 ** ((pitch - 69) / 12)) / this.rate;
    const sum = (wave) => samples.reduce((total, it, i) => total + it * wave(stride * i), 0);
    return (2 * Math.hypot(sum(Math.cos), sum(Math.sin))) / samples.length;
  }

  // Finds a note that should begin at its `time` and be bent by its `cents`. Gives how loud it is, how
  // many cents off, and how late.
  listenFor(note, keynote) {
    const pitch = pitchOf(note, keynote);
    const level = (cents) => this.strength(pitch + cents / 100, note.time + 34, note.time + 94);
    const rise = (time) => this.strength(pitch, time, time + 30) - this.strength(pitch, time - 30, time);

    // A tooth is struck, but a whistle swells, so it rises fastest a little after it begins.
    const swell = note.timbre === "whistle" ? 20 : 0;
    return {
      level: level(0),
      cents: best(-250, 250, 5, level),
      lag: best(-96, 96, 4, (lag) => rise(note.time + lag)) - swell,
    };
  }
}

function best(from, to, stride, score) {
  const choices = Array.from({ length: (to - from) / stride + 1 }, (_, i) => from + i * stride);
  const scores = choices.map(score);
  return choices[scores.indexOf(Math.max(...scores))];
}
