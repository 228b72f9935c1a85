test "a stock has one spelling, however it's typed" {
  wood: Wood = each("Pitch pine", "pitch pine", " PITCH  PINE ", "Pitch\u{a0}Pine")
  expect Stock { wood, thickness: 200, width: 32 }.tidy().label() == "Pitch pine 32 × 200"
  expect Stock { wood, thickness: 32, width: 200 }.tidy().label() == "Pitch pine 32 × 200"
}

expect Stock { wood: "ÉRABLE", thickness: 20, width: 20 }.tidy().wood == "Érable"

expect metres(0) == "0.0 m"
expect metres(4_249) == "4.2 m"
expect metres(19_950) == "20.0 m"

expect [20, 7_320, 10_005, 14_400, 30_000].map(exact_metres)
  == ["0.02 m", "7.32 m", "10.005 m", "14.4 m", "30 m"]
