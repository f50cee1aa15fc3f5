import ./samples { sample_deal }

test "a deal that's written as JSON reads back, with its caps and its uncapped category" {
  expect json.decode_strict<Deal>(json.encode(sample_deal())) == sample_deal()
}
