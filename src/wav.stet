// Writes 16-bit stereo WAV files.

const bytes_per_frame = 4

// A sample, as a player reads it from the two bytes that it has after the header.
spec fn sample_at(file: [u8], at: Int) -> Int {
  unsigned = Int(file[44 + 2 * at]) + 256 * Int(file[45 + 2 * at])
  if unsigned < 32_768 { unsigned } else { unsigned - 65_536 }
}

// `samples` are in pairs, left and then right.
pub fn encode(samples: [i16], frames_per_second: u32) -> List<u8> {
  claim result.size == 44 + 2 * samples.size
  claim every at, sample in samples { sample_at(result, at) == sample }

  data_bytes = u32(2 * samples.size)
  var file = List<u8>()
  file.extend("RIFF")
  file.put_le32(36 + data_bytes)
  file.extend("WAVEfmt ")
  file.put_le32(16)  // the size of this chunk
  file.put_le16(1)   // plain samples
  file.put_le16(2)   // channels
  file.put_le32(frames_per_second)
  file.put_le32(frames_per_second * bytes_per_frame)
  file.put_le16(bytes_per_frame)
  file.put_le16(16)  // bits in a sample
  file.extend("data")
  file.put_le32(data_bytes)
  for sample in samples { file.put_le16(u16.wrap(sample)) }
  file
}

expect encode([1, -2], 48_000)[40..] == [4, 0, 0, 0, 1, 0, 0xfe, 0xff]

test "the header has the sizes and the rates that a player looks for" {
  file = encode([1, -2], 48_000)
  expect file.starts_with("RIFF") and file.le32(4) == 40
  expect file[8..].starts_with("WAVEfmt ") and file.le32(16) == 16
  expect file.le16(20) == 1 and file.le16(22) == 2
  expect file.le32(24) == 48_000 and file.le32(28) == 192_000
  expect file.le16(32) == 4 and file.le16(34) == 16
  expect file[36..].starts_with("data")
}
