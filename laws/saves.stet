// A sound save is restored as it was, and one that fails its checksum is refused.

part of proved

// Any pool that's saved can be restored, and is then just as it was.
fn save_and_restore<T: Owned + Copy + Bytes<bytes.Anywhere>>(pool: Pool<T>) -> Pool<T>? {
  claim result is some(restored) and identical(restored, pool)

  bytes.try_decode<Pool<T>>(bytes.encode(pool))
}

// Whatever the bytes are, a pool only comes out of them if it has a checksum and passes it. This
// follows from Pool's own claim, and is here to stop that from being loosened.
fn restore<T: Owned + Copy + Bytes<bytes.Anywhere>>(saved: [u8]) -> Pool<T>? {
  claim if result is some(pool) { pool.passes_checksum() }

  bytes.try_decode<Pool<T>>(saved)
}
