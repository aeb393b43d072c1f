import ./planner { plan_for }
import ./support/families { family, fixed_day, hours, office_day }
import ./week { Week }

fn picture(week: Week, window: Span) -> List<Text> {
  var frame = Frame.new((52, 4))
  draw(edit frame, plan_for(week), window)
  frame.text().lines().map(line => "{line.trim_end()}")
}

test "the bars show who has the child, and what holds each parent" {
  expect picture(family(office_day, fixed_day), hours(14, 18)) == [
    "    ╷14:00      ╷15:00      ╷16:00      ╷17:00",
    "Mia School░░░░░░NOBODY!!!!!!!!!!!!!!!!!!!!!!!!Ana",
    "Ana Office░░░░░░░░░░░░░░░░░░░░░░░░░░░░░░››››››Home··",
    "Ben Conference▓▓▓▓▓▓▓▓▓▓▓▓▓▓▓▓▓▓▓▓▓▓▓▓▓▓››››››Home··",
  ]
}

test "a gap of one minute shows in a picture of the whole day" {
  call = "meeting Mon 20:07-20:08 Home Call"
  expect picture(family(call, call), hours(0, 24))[1].contains("!")
}

test "a child's bar names the adult who has them" {
  expect picture(family(fixed_day, ""), hours(16, 17))[1] == "Mia Ben"
}
