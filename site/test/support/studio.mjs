// Plays the page on a clock that the test moves.
import { addStaveClock } from "./stave.mjs";

export function openInStudio(browser, address, device = {}, screen = undefined) {
  return browser.open(address, [addStaveClock, [buildStudio, device]], screen);
}

// This runs in the page. It gives the page an OfflineAudioContext, so that Chromium's own Web Audio
// renders every sample, and it moves that clock and the screen's together, by hand. A recording is
// then the same however busy the machine is. Times are in milliseconds.
function buildStudio({ latency = 0, wakingTime = 0, rate = 48000, seconds = 20, slowness = 0 }) {
  const frameTime = 32;
  const context = new OfflineAudioContext(2, seconds * rate, rate);
  let now = 0, awakeAt = Infinity, rendering = null, callbacks = [], paintingTime = 0;
  const frames = [], sounds = [];

  const resume = context.resume.bind(context);
  const render = () => (rendering ? resume() : (rendering = context.startRendering()));
  let wake;
  const awake = new Promise((done) => (wake = done));
  Object.defineProperties(context, {
    state: { get: () => (now >= awakeAt ? "running" : "suspended") },
    outputLatency: { get: () => (now >= awakeAt ? latency / 1000 : 0) },
    resume: {
      value() {
        awakeAt = Math.min(awakeAt, now + wakingTime);
        return awake;
      },
    },
  });
  window.AudioContext = function () { return context; };
  AudioContext.prototype = OfflineAudioContext.prototype;
  window.requestAnimationFrame = (callback) => callbacks.push(callback);
  window.cancelAnimationFrame = () => {};
  performance.now = () => now;

  // "New morning" always chooses the same one.
  let draws = 0;
  crypto.getRandomValues = (numbers) => numbers.fill(++draws);

  const { start } = AudioBufferSourceNode.prototype;
  AudioBufferSourceNode.prototype.start = function (at) {
    sounds.push({ from: 1000 * at, to: 1000 * (at + this.buffer.duration) });
    start.call(this, at);
  };

  // Painting holds up the next frame. A slowness of 1 is a laptop with no graphics card: at 1,440 by
  // 900 and double density, it manages 17 frames a second, and 4 while the camera moves.
  const { clearRect } = CanvasRenderingContext2D.prototype;
  CanvasRenderingContext2D.prototype.clearRect = function (x, y, width, height) {
    const perMegapixel = this.canvas.id === "model" ? 9 : 40;
    paintingTime += Math.round(slowness * (20 + (perMegapixel * width * height) / 1e6));
    clearRect.call(this, x, y, width, height);
  };

  // Where that time is simulated, really painting the stage would only slow the test.
  for (const name of slowness > 0 ? ["fill", "stroke", "fillText"] : []) {
    const draw = CanvasRenderingContext2D.prototype[name];
    CanvasRenderingContext2D.prototype[name] = function (...args) {
      if (!this.canvas.matches("#model, #backdrop")) draw.apply(this, args);
    };
  }

  const settle = () => new Promise((done) => setTimeout(done));

  // Time passes, and the page gets no frames.
  async function stall(time) {
    now += time;
    const reached = context.suspend(now / 1000);
    render();
    await reached;
    if (now >= awakeAt) wake();
  }

  // A frame that was held up still carries the time at which it was due.
  async function frame(lateness = 0) {
    await stall(Math.max(frameTime, paintingTime) + lateness);
    paintingTime = 0;
    for (const callback of callbacks.splice(0)) callback(now - lateness);
    await settle();
    frames.push({ time: now, ...look() });
  }

  function look() {
    const text = (selector) => document.querySelector(selector).textContent;
    const teeth = [...document.querySelectorAll(".teeth button")];
    const notes = [...document.querySelectorAll(".note")];
    const [, cents = 0, way] = text(".gauge").match(/(\d+) cents (flat|sharp)/) ?? [];
    const corner = document.querySelector("#model").getContext("2d").getImageData(0, 0, 1, 1);
    return {
      place: placeInMorning(),
      tooth: teeth.findIndex((button) => button.matches(".touched")),
      noteCount: notes.length,
      timbre: ["prim", "sour", "whistle"].find((name) => notes.at(-1)?.classList.contains(name)),
      cents: way === "flat" ? -cents : +cents,
      isFlashing: corner.data[3] > 100,
      widths: [...document.querySelectorAll("#model, #backdrop")].map((canvas) => canvas.width),
    };
  }

  async function watch(time) {
    for (const end = now + time; now < end; ) await frame();
    return now;
  }

  // The samples are both channels' average, as 32-bit floats in base64.
  async function finish() {
    render();
    const sound = await rendering;
    const [left, right] = [0, 1].map((channel) => sound.getChannelData(channel));
    const mono = left.subarray(0, (now * rate) / 1000).map((it, i) => (it + right[i]) / 2);
    const bytes = Array.from(new Uint8Array(mono.buffer), (byte) => String.fromCharCode(byte));
    return { frames, latency, rate, samples: btoa(bytes.join("")) };
  }

  window.studio = { stall, frame, watch, finish, frames, sounds };
}
