import ./samples

const wing_stress = Scope { discipline: "stress", part_family: "wing" }
const gear_stress = Scope { discipline: "stress", part_family: "gear" }

fn day(number: Int) -> Moment { Moment.epoch() + 24h * number }

fn decided(kind: Kind, from: Int, until: Int? = none, scope: Scope = wing_stress) -> Decision {
  Decision {
    ..samples.decision(),
    kind,
    discipline: scope.discipline,
    part_family: scope.part_family,
    from: day(from),
    until: until.map(day),
  }
}

fn authorized_days(history: [Decision]) -> List<Int> {
  [0, 1, 2, 3, 4, 5].filter(number => is_authorized(history, wing_stress, day(number)))
}

test "a period includes its start, but not its end" {
  expect authorized_days([]) == []
  expect authorized_days([decided(:grant, 1, 3)]) == [1, 2]
  expect authorized_days([decided(:grant, 1), decided(:withdrawal, 2, 4)]) == [1, 4, 5]
}

test "of a grant and a withdrawal, the one recorded later decides, whichever starts later" {
  expect authorized_days([decided(:grant, 4), decided(:withdrawal, 2)]) == []
  expect authorized_days([decided(:grant, 0), decided(:withdrawal, 2), decided(:grant, 1, 4)])
    == [0, 1, 2, 3]
}

test "withdrawing a part family leaves the others" {
  all_of_wing = Decision { ..decided(:withdrawal, 1), discipline: none }
  history = [decided(:grant, 0), decided(:grant, 0, scope: gear_stress), all_of_wing]
  expect held_scopes(history, day(0)) == [gear_stress, wing_stress]
  expect held_scopes(history, day(1)) == [gear_stress]
}
