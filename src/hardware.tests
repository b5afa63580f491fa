test "a resolution reads back as it's written" (resolution: Resolution) {
  expect Resolution.read("{resolution}") == resolution
}

test "a resolution is two positive numbers and nothing else" {
  text = each("", "1080p", "1920", "1920x", "x1080", "0x768", "+800x600", "800x600x2", "65536x1")
  expect Resolution.read(text) is none
}

fn accepts(kind: Kind, directions: [Direction]) -> Bool {
  ends = directions.map(direction => End { connector: :vga, gender: :plug, direction })
  problem_with_ends(kind, ends) is none
}

test accepts {
  :computer, [:output, :output] => true
  :computer, [:output, :input]  => false
  :computer, []                 => false
  :screen, [:input]             => true
  :screen, [:both]              => false
  :screen, []                   => false
  :adapter, [:both, :both]      => true
  :adapter, [:output, :input]   => true
  :adapter, [:both]             => false
  :adapter, [:input, :input]    => false
  :adapter, [:output, :output]  => false
}
