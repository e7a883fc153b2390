test judge {
  -20_001, 20 => :early
  -20_000, 20 => :on_time
  20_000, 20  => :on_time
  20_001, 20  => :late
  -1, 0       => :early
  0, 0        => :on_time
  1, 0        => :late
}
