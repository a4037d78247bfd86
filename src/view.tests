// A Session runs the view with no terminal.
import ./samples { sample_route }

test "the screen lists the route's farms" {
  var app = App.new(sample_route()), session = ui.Session.new((80, 24))
  session.send_keys("\x1b[B")
  frame = session.render((edit provider) => with ui.View = edit provider { show(edit app) })
  expect frame.text().contains("Limit 6.0 °C")
  expect ui.highlighted_text(frame).contains("Kilbehenny")
}
