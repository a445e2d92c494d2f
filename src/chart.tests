test "the map has north at the top and east on the right, with each thing in its place" (
  seed: Int,
) {
  night = Night(seed)
  rows: List<List<(Text, Direction)>> = [
    [("nw", :northwest), ("n", :north), ("ne", :northeast)],
    [("w", :west), ("e", :east)],
    [("sw", :southwest), ("s", :south), ("se", :southeast)],
    [("up", :up), ("down", :down)],
  ]

  expected = rows.map(row => {
    row.map(((mark, direction)) => "{mark} {night.barn.spot(direction).thing.name}?").join(" ")
  })

  drawn = draw(night).replace(`/\oo/\`, "")
  expect drawn.lines().map(line => line.words().list().join(" ")) == expected
}
