test "a header is written as the layout says, and read back" {
  (header, bytes) = each(
    (Header { key: lowercase_key, is_bitmap: false, marks_size: 4 }, [u8('a'), 0x80, 4, 0x80]),
    (Header { key: 'N', is_bitmap: true, marks_size: 4096 }, [u8('N'), 0x81, 0, 0x90]),
    (Header { key: 0xff, is_bitmap: false, marks_size: 260 }, [u8(0xff), 0x80, 4, 0x81]),
  )

  expect header.word().le_bytes() == bytes
  expect Header.read(bytes, 0) == header
}
