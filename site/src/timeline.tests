import ./replay { Sample }

test "a ribbon keeps a spike that lasts one second" {
  var values = List.filled(600, 40)
  (values[299], values[300]) = (90, 10)
  expect ribbon(values) == "0,10 300,10 300,60 600,60 600,90 300,90 300,60 0,60"
}

test "a slot is marked once, however many reversals it has" {
  sample = Sample { degrees: 50, speed: 50 }
  reversals =
    [300, 599, 900].map(second => Reversal { second, lasted: 5, from: sample, to: sample })
  expect reversal_marks(reversals) == "M300,0h300v100h-300zM900,0h300v100h-300z"
}

test "an axis is never empty, and stays between 0 and 100" {
  expect axis_for([35, 52]) == Span { low: 30, high: 60 }
  expect axis_for([0]) == Span { low: 0, high: 10 }
  expect axis_for([100]) == Span { low: 90, high: 100 }
}
