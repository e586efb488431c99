// The unit that's stored: a value's bytes, and the checksum that they had when they were written.
import bytes { Bytes }
import crc

pub data Chunk { bytes: List<u8>, checksum: u32 }

pub fn Chunk.of<T: Bytes<bytes.Anywhere>>(value: T) -> Chunk {
  encoded = bytes.encode(value)
  Chunk { checksum: crc.crc32c(0, encoded), bytes: encoded }
}

// Returns none if the chunk is damaged.
pub fn Chunk.value<T: Bytes<bytes.Anywhere>>(self) -> T? {
  claim if crc.crc32c(0, @bytes) != @checksum { result is none }

  if crc.crc32c(0, @bytes) != @checksum { return none }
  bytes.try_decode<T>(@bytes)
}
