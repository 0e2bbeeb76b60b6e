// Writes 16-bit stereo WAV files.

const bytes_per_frame = 4

// `samples` are in pairs, left and then right.
pub fn encode(samples: [i16], frames_per_second: u32) -> List<u8> {
  data_bytes = u32(2 * samples.size)
  var file = List<u8>()
  file.extend("RIFF")
  file.put_le32(36 + data_bytes)
  file.extend("WAVEfmt ")
  file.put_le32(16)  // the size of this chunk
  file.put_le16(1)   // plain samples
  file.put_le16(2)   // channels
  file.put_le32(frames_per_second)
  file.put_le32(frames_per_second * bytes_per_frame)
  file.put_le16(bytes_per_frame)
  file.put_le16(16)  // bits in a sample
  file.extend("data")
  file.put_le32(data_bytes)
  for sample in samples { file.put_le16(u16.wrap(sample)) }
  file
}

expect encode([1, -2], 48_000)[40..] == [4, 0, 0, 0, 1, 0, 0xfe, 0xff]
