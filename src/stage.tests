import ./samples

fn rust(distance: Distance) -> Line { :echo(samples.echo("Rust.", distance)) }

expect text(:verse("Dear tractor")) == "  Dear tractor"
expect text(rust(1)) == "     .  Rust."
expect text(rust(3)) == "     .     .     .  Rust."

expect text(:echo(samples.echo("Sold.", 1))) == "     .  ____."

expect pause_before(rust(1)) == 380ms and pause_before(rust(10)) == 2s

test "a farther echo is printed farther across" (near: Distance, far: Distance) {
  column = text(rust(near)).find('R') else panic("it's there")
  expect (near < far) == (column < (text(rust(far)).find('R') else panic("it's there")))
}
