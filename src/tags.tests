fn whole(across: (u32, u32), down: (u32, u32), unit: Unit) -> (u32, u32)? {
  Resolution.of(across, down, unit)?.in_whole_numbers()
}

test whole {
  (600, 1), (3000, 10), :inch                  => (23622, 11811)
  (72, 1), (96, 1), :inch                      => (2835, 3780)
  (23622, 100), (118, 1), :centimeter          => (23622, 11800)
  (1, 1000), (0xffff_ffff, 1), :inch           => (1, 0x7fff_ffff)
  (2, 1), (4, 1), :unknown                     => (2, 4)
  (1, 2), (1, 3), :unknown                     => (3, 2)
  (0xffff_fffc, 1), (0x3fff_ffff, 1), :unknown => (0x7fff_ffff, 0x2000_0000)
  (600, 1), (0, 1), :inch                      => none
  (600, 0), (600, 1), :inch                    => none
}
