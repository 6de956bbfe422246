import ./parameters
import ./simulator { Model }

// Plans for the usual chip, whose erases of 1, 8 and 16 sectors take 45, 120 and 150 ms. In the
// picture, X needs an erase, . is blank, and = takes 16 programs of 0.7 ms to put back.
fn plan_for(picture: Str, first: Size = 0, can_erase_all: Bool = true) -> List<(Int, Int)> {
  sectors = picture.bytes.map(mark => Finding {
    needs_erase: mark == 'X',
    extra_programs: if mark == '=' { 16 } else { 0 },
  })

  var plan = List<Size>.filled(sectors.size, 99)
  chip = parameters.parse(Model {}.parameter_table())
  _ = choose(chip, Survey { first, sectors, can_erase_all }, edit plan)

  var erases = List<(Int, Int)>()
  for at, span in plan {
    if span > 0 { erases.push((first + at, span)) }
  }

  erases
}

test "sectors that only need bits cleared aren't erased" {
  expect plan_for("==..==..==..==..") == []
}

test "a larger erase is used once it's quicker" {
  expect plan_for("X.X.............") == [(0, 1), (2, 1)]
  expect plan_for("X.X.X...........") == [(0, 8)]
  expect plan_for("X.X.X..........X") == [(0, 16)]
}

test "putting back what was right counts against a larger erase" {
  expect plan_for("X=X=X...") == [(0, 1), (2, 1), (4, 1)]
  expect plan_for("XXXXXXXX=======X") == [(0, 8), (15, 1)]
}

test "an erase stays inside the survey, and on its own boundary" {
  expect plan_for("XXXXXXXXXX", first: 6) == [(6, 1), (7, 1), (8, 8)]
  expect plan_for("XXXXXXXX", first: 4).all(erase => erase.1 == 1)
}

test "a block is erased in parts if its neighbors don't fit in memory" {
  expect plan_for("XXXXXXXXXXXXXXXX", can_erase_all: false) == [(0, 8), (8, 8)]
}
