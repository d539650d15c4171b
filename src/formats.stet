// The formats that are refused, which are known by a file's first bytes.
import io

// A search would pass over most of the numbers in these, and masking would ruin an archive.
pub table Unsearchable | description: Str {
  compressed           | "compressed"
  utf16                | "UTF-16"
}

const signature_size = 10

fn is_compressed(first_bytes: [u8]) -> Bool {
  match first_bytes {
    [0x1f, 0x8b, ..] => true                                      // gzip
    [0x28, 0xb5, 0x2f, 0xfd, ..] => true                          // zstd
    [0x04, 0x22, 0x4d, 0x18, ..] => true                          // lz4
    [0x02, 0x21, 0x4c, 0x18, ..] => true                          // lz4's older format
    [0x50..=0x5f, 0x2a, 0x4d, 0x18, ..] => true                   // zstd or lz4, skippable frame
    [0xfd, '7', 'z', 'X', 'Z', 0, ..] => true                     // xz
    ['B', 'Z', 'h', _, '1', 'A', 'Y', '&', 'S', 'Y', ..] => true  // bzip2
    ['P', 'K', 3, 4, ..] => true                                  // zip
    else => false
  }
}

// Fails with what the file is, if it can't be taken for text.
pub fn check_searchable(file: io.File) {
  var signature = [u8(0); signature_size]
  size = file.read_at(0, edit signature)
  if is_compressed(signature[..size]) { fail Unsearchable.compressed }
  if signature[..size] is [0xff, 0xfe, ..] | [0xfe, 0xff, ..] { fail Unsearchable.utf16 }
}
