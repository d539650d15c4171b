// What a dry run would have written to a log, so that it can be read back as if it had been.

data Patch { at: Size, bytes: List<u8> }

pub type Overlay { patches: List<Patch> }

pub fn Overlay.new() -> Overlay { Overlay { patches: [] } }

pub fn Overlay.is_empty(self) -> Bool { @patches.is_empty() }

pub fn Overlay.add(edit self, at: Size, bytes: [u8]) { @patches.push(Patch { at, bytes }) }

// Returns bytes that were read at `at` as they'd be with the patches written.
pub fn Overlay.apply(self, at: Size, take bytes: List<u8>) -> List<u8> {
  for patch in @patches {
    for offset in max(at, patch.at)..min(at + bytes.size, patch.at + patch.bytes.size) {
      bytes[offset - at] = patch.bytes[offset - patch.at]
    }
  }

  bytes
}
