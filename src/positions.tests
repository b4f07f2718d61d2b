fn plays(count: Int) -> Amount { Amount { plays: count, cents: 3 * count } }

// A position whose first 100 plays are in a batch.
fn sealed_position() -> Position {
  var position = Position(true)
  position.adjust(plays(100))
  expect position.seal() == plays(100)
  position
}

test "an unrecognized track waits until it's recognized" {
  var position = Position(false)
  position.adjust(plays(5))
  expect position.status() == :unmatched
  expect not position.release()

  position.recognize()
  expect position.status() == :pending
}

test "changes that cancel out leave nothing behind" {
  var position = Position(each(true, false))
  position.adjust(plays(5))
  expect not position.is_blank()

  position.adjust(plays(-5))
  expect position.is_blank()
}

test "a correction to an accepted line is sealed as the difference" {
  var position = sealed_position()
  position.adjust(plays(-30))
  position.accept(plays(100))
  expect position.seal() == plays(-30)
  expect position.reported == plays(70)
}

test "a correction to a rejected line is sealed whole, whichever of the two came first" {
  var position = sealed_position()
  is_corrected_first = each(true, false)
  if is_corrected_first { position.adjust(plays(-30)) }
  position.reject(plays(100), "too high")
  if not is_corrected_first { position.adjust(plays(-30)) }
  expect position.seal() == plays(70)
}

test "a rejected line is held until it's released" {
  var position = sealed_position()
  position.reject(plays(100), "no contract")
  position.adjust(plays(-100))
  position.adjust(plays(100))
  expect position.status() == :rejected("no contract")

  expect position.release()
  expect position.seal() == plays(100)
}
