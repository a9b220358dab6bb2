// Keeping her place among the breaches while she zooms, presses Esc or resizes the terminal.
import ./audit { Audit }
import ./lengths { day }
import ./plot
import ./samples { audit_of_rows, one_breach_of_each_kind }
import ./scenes { Rota }
import ./schedule { only_span }
import ./screens { Spare, Viewer, escape, screen_after }

// Two nights, each of which breaks two limits.
fn two_long_nights(end: Str) -> Audit {
  audit_of_rows(
    ["shift,2027-02-01 20:00,{end}", "shift,2027-02-08 20:00,{end}"],
    "at most 12h of work in any 24h\nat least 11h of rest in any 24h",
  )
}

test "looking at each breach's night doesn't change which one comes next" {
  audit = two_long_nights(each("13:00", "10:01", "12:00", "12:01", "15:00"))
  for zoom in ["", "y", "m", "w", "+", "-"] {
    for look in ["{zoom}d", "d{zoom}"] {
      for at, number in [1, 2, 3, 4, 1] {
        expect screen_after("n{look}".repeat(at + 1), audit).contains("Breach {number} of 4")
      }

      expect screen_after("nn{look}p", audit).contains("Breach 1 of 4")
    }
  }
}

test "a breach that ends around midday is shown with the night before it" {
  var viewer = Viewer(two_long_nights("13:00"), (each(60, 120), 24))
  viewer.press("nd")
  expect viewer.screen.contains("Tue 2 Feb 2027 12:59 GMT")

  night = only_span("2027-02-01 15:00", "13:00")
  visible = viewer.app.viewport.visible()
  expect visible.hull(night) == visible and visible.length() < 2 * day
}

test "Esc clears the breach and keeps her place, even through a resize" {
  var viewer = Viewer(one_breach_of_each_kind(), (120, 40))
  viewer.press("nn" + escape)
  viewer.resize((70, 24))
  expect viewer.app.selected_breach() is none and not viewer.screen.contains("Breach 2")
  expect viewer.screen.contains("Tue 2 Feb 2027 21:59 GMT")

  viewer.press("n")
  expect viewer.screen.contains("Breach 3 of 4")
}

test "the list opens at its top after Esc, and a jump goes by the cursor once that has moved" {
  var viewer = Viewer(one_breach_of_each_kind(), (120, 40))
  for key in each("nn{escape}b\r", "nnhn").chars { viewer.press("{key}") }
  expect viewer.screen.contains("Breach 1 of 4")
}

test "no zooms, Esc or resizing move the cursor from a breach, or change its neighbors" (
  rota: Rota,
  jumps: u8,
  looks: List<(u8, Spare)>,
  is_forward: Bool,
) {
  var viewer = Viewer(rota.audit(), (plot.gutter + rota.columns, 24))
  count = viewer.app.audit.breaches.size
  if count == 0 { return }
  at = Int(jumps) % count
  viewer.app.jump_to(at)

  keys = ["d", "y", "m", "w", "+", "-", escape]
  for (choice, spare) in looks.first_items(8) {
    if keys.get(choice % 8) is some(key) {
      viewer.press(key)
    } else {
      viewer.resize((60 + spare, 24))
    }

    expect viewer.app.viewport.cursor == viewer.app.audit.breaches[at].window().end - 1
  }

  viewer.press(if is_forward { "n" } else { "p" })
  expect viewer.app.selected() == (if is_forward { at + 1 } else { at - 1 }).floor_mod(count)
}
