test "a script keeps its lines in order, and knows an echo by its sound" {
  rain = Echo { word: "Rain.", sound: "rAn", distance: 3 }
  var script = Script()
  script.begin("North")
  script.say(["One.", "Two."])
  expect not script.has_echoed("rAn")

  script.call("Brain?", rain)
  expect script.has_echoed("rAn") and not script.has_echoed("An")
  expect script.lines
    == [:gap, :heading("North"), :verse("One."), :verse("Two."), :verse("Brain?"), :echo(rain)]
}
