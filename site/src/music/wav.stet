// Writes sound as a 16-bit stereo WAV file.
import ./voice { Samples }

const channels = 2
const bytes_per_frame = 4

// Just under full scale, so that no sample sits on the limit.
const loudest = 0.99

// If any of it would clip, all of it is turned down by just enough.
pub fn encode(samples: Samples, sample_rate: u32) -> List<u8> {
  require samples.left.size == samples.right.size

  var bytes = header(u32(bytes_per_frame * samples.left.size), sample_rate)
  scale = 32767.0 * loudest / max(loudest, max(peak(samples.left), peak(samples.right)))
  for i, left in samples.left {
    bytes.put_le16(level(left, scale))
    bytes.put_le16(level(samples.right[i], scale))
  }

  bytes
}

fn header(data_size: u32, sample_rate: u32) -> List<u8> {
  var bytes = List<u8>()
  bytes.extend("RIFF")
  bytes.put_le32(36 + data_size)
  bytes.extend("WAVEfmt ")
  bytes.put_le32(16)  // The size of the six fields that follow.
  bytes.put_le16(1)   // Plain PCM.
  bytes.put_le16(channels)
  bytes.put_le32(sample_rate)
  bytes.put_le32(sample_rate * bytes_per_frame)
  bytes.put_le16(bytes_per_frame)
  bytes.put_le16(16)  // Bits to a sample.
  bytes.extend("data")
  bytes.put_le32(data_size)
  bytes
}

fn peak(channel: [F32]) -> F64 {
  var most = 0.0
  for sample in channel { most = max(most, F64(sample).abs()) }
  most
}

// In two's complement.
fn level(sample: F32, scale: F64) -> u16 {
  u16.wrap((F64(sample) * scale).round().to_int() else panic("a sample isn't a number"))
}
