import ./samples { fact, stamp, version }

const save = version(1, ["Save"])
const save_as = version(2, ["Save as"])
const store = version(2, ["Store"])

fn added() -> Frozen<Fact> { fact(stamp(1), :add("save", save)) }

test "a rewording and a rename that were made apart both take effect" {
  history = [
    added(),
    fact(stamp(2), :reword(save_as), [stamp(1)]),
    fact(stamp(2, "eve"), :rename("file.save"), [stamp(1)]),
  ]
  expect current_source(history) == save_as
  expect open_sources(history) == [save_as]
  expect open_keys(history) == ["file.save"]
  expect not is_removed(history)
}

test "rewordings that tie in time compete, and are decided by author in either order" {
  var history = [
    added(),
    fact(stamp(2), :reword(save_as), [stamp(1)]),
    fact(stamp(2, "eve"), :reword(store), [stamp(1)]),
  ]
  if each(false, true) { history.reverse() }
  expect current_source(history) == store
  expect open_sources(history) == [store, save_as]
}

test "the same rewording from two developers doesn't compete with itself" {
  history = [
    added(),
    fact(stamp(2), :reword(save_as), [stamp(1)]),
    fact(stamp(5, "eve"), :reword(save_as), [stamp(1)]),
  ]
  expect open_sources(history) == [save_as]
}

test "a removal wins over a later rewording that hadn't seen it" {
  expect is_removed([added(), fact(stamp(2), :remove), fact(stamp(9, "eve"), :reword(store))])
}

test "an empty history has no source" { expect current_source([]) is none }
