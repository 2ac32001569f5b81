// What was seen and heard in the studio. Times are in milliseconds, as they reach the eye and ear.
import { Sound } from "./sound.mjs";

export class Recording extends Sound {
  constructor({ frames, latency, rate, samples }) {
    super(new Float32Array(new Uint8Array(Buffer.from(samples, "base64")).buffer), rate, latency);
    this.frames = frames;
  }

  // The frame in which each touch lands. If the picture waits there, it's the frame that moves on.
  touches(from, to) {
    return this.frames
      .filter((it, i) => it.tooth >= 0 && it.noteCount !== this.frames[i - 1]?.noteCount)
      .filter((it) => from < it.time && it.time <= to)
      .map((first) => {
        const later = this.frames.filter((it) => it.time > first.time);
        const moved = later.find((it) => it.place !== first.place);
        return moved === later[0] ? first : moved;
      });
  }

  // What a touch should sound like, going by the picture. The loose tooth is still swinging, so its
  // bend is read from the gauge midway through the stretch that's listened to.
  noteOf({ time, tooth, timbre }) {
    const cents = timbre === "sour" ? this.frames.find((frame) => frame.time >= time + 60).cents : 0;
    return { time, tooth, timbre, cents };
  }
}
