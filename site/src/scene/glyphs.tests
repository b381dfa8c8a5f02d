import ../rules/letters { Shape }
import ./world { low_roof, shallow_bed }

// A letter is too narrow for any of its x values to be mistaken for such a height or depth.
test "only tall letters are drawn past a low roof, and only deep ones past a shallow bed" {
  shape = each(Shape.all)
  for letter in shape.letters() {
    parts = outline_of(letter).words().list().map(part => "{part}")
    numbers = parts.filter_map(part => part.to_float() else part[1..].to_float())
    expect numbers.size >= 4
    expect numbers.any(y => y < low_roof) == (shape == :tall)
    expect numbers.any(y => y > shallow_bed) == (shape == :deep)
  }
}
