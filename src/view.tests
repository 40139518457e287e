import ./part { Part }

test "the screen counts the lines" {
  var app = App { part: Part.new() }, session = ui.Session.new((80, 24))
  frame = session.render((edit provider) => with ui.View = edit provider { show(edit app) })
  expect frame.text().contains("0 lines")
}
