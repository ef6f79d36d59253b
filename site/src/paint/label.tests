// A label that's 21 pixels high, over a pointer of 5. A real one needs a canvas to measure its
// words.
pub fn label_at(purpose: Purpose, tip: Vector, width: F64 = 100.0) -> Label {
  half = Vector(width / 2.0 - 10.0, 0.5)
  plate = Area { center: tip - Vector(0.0, 15.5), half, rounding: 10.0 }
  Label { purpose, words: "", tip, plate }
}
