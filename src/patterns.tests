const limits = Limits { center: 500, width: 6 }

fn found(recent: [Weight]) -> Text {
  signals(recent, limits).map(signal => "{signal.direction} {signal.kind}").join(", ")
}

test "an outlier is beyond a limit, and not on it" {
  expect found([]) == "" and found([506]) == "" and found([494]) == ""
  expect found([506.01]) == "heavier outlier" and found([493.99]) == "lighter outlier"
  expect found([510, 500]) == ""
}

test "a run takes nine bags, and one on the center line breaks it" {
  expect found([501; 8]) == "" and found([501; 9]) == "heavier run"
  expect found([499.99; 9]) == "lighter run"
  expect found([501, 501, 501, 501, 500, 501, 501, 501, 501]) == ""
}

test "a drift takes six bags, may cross the center line, and is broken by a tie" {
  expect found([498, 499, 500, 501, 502]) == ""
  expect found([497, 498, 499, 500, 501, 502]) == "heavier drift"
  expect found([502, 501, 500, 499, 498, 497]) == "lighter drift"
  expect found([497, 498, 499, 499, 501, 502]) == ""
}

test "one bag can complete all three" {
  expect found([501, 501, 501, 501, 502, 503, 504, 505, 507])
    == "heavier outlier, heavier run, heavier drift"
}
