// Forms that have been saved rely on each of these. If one fails, mend the code.
test front_size_for {
  1             => 168
  512           => 224
  513           => 296
  4096          => 1120
  4097          => 1576
  32_768        => 9296
  32_769        => 10_136
  1 << 18       => 75_136
  (1 << 18) + 1 => 76_456
  (1 << 24) + 1 => 4_870_888
  (1 << 30) + 1 => 315_176_104
  (1 << 36) + 1 => 20_401_098_760
  (1 << 42) + 1 => 1_320_395_609_512
  1 << 48       => 85_447_756_742_656
}
