import ./grid { max_regions }

// A curve stays among its control points, so it's enough to look at those.
test "every number's ink stays in its box" {
  lettering = each(Lettering.all)
  number = each(1..=max_regions)
  for stroke in lettering.draw(number, 100, 200) {
    reach = stroke.width / 2
    numbers = stroke.path.words().list().filter_map(word => word.to_int())
    expect numbers.size >= 4
    for point in numbers.chunks(2) {
      expect 100 + reach <= point[0] <= 100 + lettering.width(number) - reach
      expect 200 + reach <= point[1] <= 200 + lettering.height() - reach
    }
  }
}

test "a 2 in braille is dots 3456 and then dots 12, at standard spacing" {
  dots = [(7, 57), (32, 7), (32, 32), (32, 57), (67, 7), (67, 32)]
  path = dots.map(((x, y)) => "M {x} {y} h0.1").join(" ")
  expect Lettering.braille.draw(2, 0, 0) == [Stroke { path, width: 14 }]
}

test "17 in numerals is a 1 and then a 7" {
  path = "M 10 22 L 30 5 L 30 85 M 67 5 L 107 5 L 79 85"
  expect Lettering.numerals.draw(17, 0, 0) == [Stroke { path, width: 10 }]
}

test "no two labels have the same numerals, or the same braille" {
  lettering = each(Lettering.numerals, :braille)
  drawn = List.filled_by(max_regions, i => lettering.draw(i + 1, 0, 0)[0].path)
  expect Set.of(drawn).size == max_regions
}
