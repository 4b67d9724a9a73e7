import ./lunch { PersonId }
import ./samples { curry }

fn curries(count: Size) -> List<Pick> {
  List.filled_by(count, at => Pick { person: PersonId(at), meal: curry })
}

fn curries_left(count: Size) -> Portions { Map.of_pairs([(curry, count)]) }

test "only a confirmed order uses up stock, and only once" {
  var pantry = Pantry.new(curries_left(3))
  expect pantry.hold(1, curries(4)) == :short(curries_left(3))
  expect pantry.hold(2, curries(3)) == :held
  expect pantry.hold(3, curries(2)) == :held
  expect pantry.confirm(3, curries(2)) == :confirmed
  expect pantry.confirm(3, curries(2)) == :confirmed
  expect pantry.release(3) == :already_confirmed
  expect pantry.hold(4, curries(2)) == :short(curries_left(1))
}

test "only what's being held can be confirmed" {
  var pantry = Pantry.new(Map())
  expect pantry.hold(1, curries(1)) == :held
  expect pantry.hold(2, curries(1)) == :held
  expect pantry.confirm(1, curries(1)) == :declined
  expect pantry.confirm(2, curries(2)) == :declined
  expect pantry.release(2) == :released
  expect pantry.confirm(2, curries(1)) == :declined
}

test "a late request changes nothing" {
  var pantry = Pantry.new(Map())
  expect pantry.release(1) == :released
  expect pantry.hold(1, curries(1)) == :declined
  expect pantry.hold(2, curries(2)) == :held
  expect pantry.release(1) == :released
  expect pantry.confirm(2, curries(2)) == :confirmed
}
