import ./species { Salt, Soil }

// The letters of the species that a salt and any of these soils suit, in the field guide's order.
fn suited_by(soils: [Int], salt: Salt) -> List<Text> {
  Species.all
    .filter(species => soils.any(soil => species.soil.0 <= soil <= species.soil.1))
    .filter(species => species.salt.0 <= salt <= species.salt.1)
    .map(species => "{species.letter}")
}

test "an old entry lists what its ground suited and what richer soil would, within 80 columns" {
  soil: Soil = each(0..10)
  salt: Salt = each(0..4)
  suited = suited_by([soil], salt)
  richer = List.filled_by(9 - soil, step => soil + 1 + step)
  others = suited_by(richer, salt).filter(letter => not suited.has(letter))

  var expected = "Suited {if suited.is_empty() { "none" } else { suited.join(" ") }}"
  if not others.is_empty() { expected.add("; if richer, {others.join(" ")}") }
  text = outlook(Entry { year: 2, soil, salt, plant: none }, each(3, 9))
  expect text == "{expected}."
  expect "X10, {each(Ground.all).title}, 1965: soil 0, salt 0, bare. {text}".size <= 80
}
