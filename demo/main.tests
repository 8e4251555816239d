import system { FakeLog, FakeStdout }

test "the gliders move one cell up and left every four generations" {
  var stdout = FakeStdout.new()
  code = with Console = edit stdout, Log = FakeLog.new() { main() }
  expect code == 0
  expect stdout.out.utf8_lossy().trim_end() == """
    Generation 0, at (0, 0), in 2 chunks
    ###......
    #.....###
    .#....#..
    .......#.
    Generation 1, at (0, -1), in 3 chunks
    .#.......
    ##.....#.
    #.#...##.
    ......#.#
    Generation 402, at (-100, -101), in 2 chunks
    ##.......
    #.#...##.
    #.....#.#
    ......#..
    """
}
