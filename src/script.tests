import ./samples

test "a script keeps its lines in order, and knows an echo by its sound" {
  rain = samples.echo("Rain.", 3)
  var script = Script()
  script.begin("North")
  script.say(["One.", "Two."])
  expect not script.has_echoed("rAn")

  script.call(rain, Map())
  expect script.has_echoed("rAn") and not script.has_echoed("An")
  call = "What's that I hear, tip-tapping on your brain?"
  expect script.lines
    == [:gap, :heading("North"), :verse("One."), :verse("Two."), :verse(call), :echo(rain)]
}
