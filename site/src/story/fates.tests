test "she becomes a doctor only if she passes" (verdict: Verdict, is_worn_out: Bool) {
  fate = career(verdict, is_worn_out)
  expect (fate.contains("Dr. Duarte") or fate.contains("Doctor")) == (verdict is :famous | :passed)
  expect fate != career(verdict, not is_worn_out)
}

test "being worn out gives her the wearier future" {
  expect career(:famous, true).contains("took a lot out of her")
  expect career(:passed, true).contains("never opens another envelope")
  expect career(:retracted, true).contains("weather forecaster")
  expect career(:inconclusive, true).contains("opens a bakery")
  expect career(:outwitted, true).contains("switches to geology")
}

test build_after {
  39  => :lean
  40  => :sleek
  89  => :sleek
  90  => :plump
  149 => :plump
  150 => :round
}
