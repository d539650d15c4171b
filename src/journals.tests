const app_log = LogId { name: "app.log", device: 1, inode: 12 }

fn batch_of(text: Str) -> Batch { Batch(app_log, 100, cards.mask_all(text.bytes), 0) }

fn sample() -> Contents {
  Contents { unfinished: [batch_of("pan=4111111111111111\n")] }
}

test "every flipped bit is damage" {
  saved = encode(sample())
  expect decode(saved) == sample()
  for at in 0..saved.size {
    for bit in 0..8 {
      var damaged = copy saved
      damaged[at] ^= u8(1 << bit)
      expect decode(damaged) is none
    }
  }
}

test "a journal that's cut short, zeroed or added to is damaged" {
  saved = encode(each(sample(), Contents {}))
  for size in 0..saved.size {
    expect decode(saved[..size]) is none
    expect decode(concat([List.filled(size + 1, u8(0)), saved[size + 1..]])) is none
  }

  expect decode(concat([saved, "\n"])) is none
}

test "a batch finishes its piece, whichever stars were written" {
  (original, finished) = each(
    ("pan=4111111111111111\n", "pan=************1111\n"),
    ("pan=%224111%201111+1111%201111\n", "pan=%22****%20****+****%201111\n"),
    ("pan=3782%20822463%2010005\n", "pan=****%20******%20*0005\n"),
  )
  batch = batch_of(original)
  places = List.filled_by(finished.size, at => at).filter(at => finished[at] == '*')
  for stars in 0..1 << places.size {
    var text = copy original.bytes
    for digit, at in places {
      if ((stars >> digit) & 1) == 1 { text[at] = '*' }
    }

    expect batch.finish(text) is some(piece) and piece.bytes == finished.bytes
  }
}
