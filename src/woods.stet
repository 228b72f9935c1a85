// Keeps each wood under one spelling, since a plan compares them exactly.
