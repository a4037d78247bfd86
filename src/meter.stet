// Compares the dairy's meter with the docket.
import ./units { Percent, liters_text }

pub data Comparison { docket_liters: Int, metered: Int } where docket_liters > 0

// The rounded percentage that's shown plays no part in this.
pub fn Comparison.is_within(self, tolerance: Percent) -> Bool {
  (@metered - @docket_liters).abs() * 10_000 <= @docket_liters * tolerance.units
}

pub fn Comparison.text(self) -> Text {
  difference = (@metered - @docket_liters).abs()
  if difference == 0 { return "metered the same" }

  // This is rounded up, so that a difference beyond the tolerance never looks as if it's within it.
  hundredths = (difference * 10_000).ceil_div(@docket_liters)
  percent = "{hundredths / 100}.{(hundredths % 100).zero_pad(2)}%"
  direction = if @metered < @docket_liters { "short" } else { "over" }
  "metered {liters_text(@metered)}, {liters_text(difference)} {direction} ({percent})"
}

test "a difference is within the tolerance up to exactly that share" {
  expect Comparison { docket_liters: 4000, metered: each(3980, 4000, 4020) }.is_within(0.5)
  expect not Comparison { docket_liters: 4000, metered: each(0, 3979, 4021) }.is_within(0.5)
}

test "a difference is given in liters and as a share of the docket's" {
  expect Comparison { docket_liters: 4000, metered: 4000 }.text() == "metered the same"
  expect Comparison { docket_liters: 4000, metered: 3980 }.text()
    == "metered 3,980 L, 20 L short (0.50%)"
  expect Comparison { docket_liters: 3999, metered: 4019 }.text()
    == "metered 4,019 L, 20 L over (0.51%)"
}
