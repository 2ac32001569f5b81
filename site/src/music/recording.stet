// A whole morning as a sound file. The heavy work is done off the page's thread.
import worker
import ../rules/kept { KeptMorning, finished }
import ./speaker
import ./synth
import ./wav

// At this rate every step is a whole number of samples, so the file keeps exact time.
const sample_rate = 48000

// This is none if a worker couldn't be started.
pub fn record(kept: KeptMorning) -> List<u8>? {
  dry = try await worker.run(() => synth.render_all(finished(kept), F64(sample_rate)))
  wet = await speaker.with_echo(dry, F64(sample_rate))
  await worker.run(() => wav.encode(wet, sample_rate))
}
