// A Session runs the view with no terminal.
import ./docket { Docket }
import ./samples { collect, deliver, sample_route, tanker_after }

test "the screen shows the compartments and the route's farms" {
  tanker = tanker_after([8000, 6000, 4000], [collect(1, :organic, [1500, 10, 0]), deliver(1, 10)])
  var app = App.new(sample_route(), Docket { tanker }, "tanker"), session = ui.Session.new((80, 24))
  session.send_keys("\x1b[B")
  frame = session.render((edit provider) => with ui.View = edit provider { show(edit app) })
  expect frame.text().contains("Limit 6.0 °C")
  expect frame.text().contains("1,500 of 8,000 L  organic, 1 sample")
  expect frame.text().contains("0 of 6,000 L  unwashed after organic")
  expect frame.text().contains("0 of 4,000 L  clean")
  expect ui.highlighted_text(frame).contains("Kilbehenny")
}
