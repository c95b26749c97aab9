import ./samples { fact, german, in_german, stamp, version }

const delete = version(1, [`Delete {n} file`, `Delete {n} files`])
const erase = version(2, [`Erase {n} file`, `Erase {n} files`])
const anns = in_german(delete, [`{n} Datei löschen`, `{n} Dateien löschen`])
const bos = in_german(delete, [`{n} Datei entfernen`, `{n} Dateien entfernen`])

// Ann has translated the first version, and nobody has reviewed it.
fn translated() -> List<Frozen<Fact>> {
  [fact(stamp(1), :add("delete", delete)), fact(stamp(2, "ann"), :translate(anns))]
}

fn approval(time: Int, wording: Wording) -> Frozen<Fact> {
  fact(stamp(time, "rev"), :approve(wording), [stamp(2, "ann")])
}

test "a translation ships once it's approved" {
  expect shipped(translated(), german) is none
  history = translated() + [approval(3, anns)]
  expect shipped(history, german) == anns
  expect shipped(history, Language { ..german, code: "nl" }) is none
}

test "a correction waits for its own approval, and the approved wording ships meanwhile" {
  history =
    translated() + [approval(3, anns), fact(stamp(4, "bo"), :translate(bos), [stamp(3, "rev")])]
  expect shipped(history, german) == anns
  expect open_wordings(history, delete, german) == [bos]
  expect shipped(history + [approval(5, bos)], german) == bos
}

test "of two approved translations, the later approval ships whole and both stay open" {
  history = translated() + [
    fact(stamp(7, "bo"), :translate(bos)),
    fact(stamp(8, "bo"), :approve(bos), [stamp(7, "bo")]),
    approval(9, anns),
  ]
  expect shipped(history, german) == anns
  expect open_wordings(history, delete, german) == [anns, bos]
}

test "an approval of forms picked from two translations ships nothing" {
  mixed = in_german(delete, [anns.forms[0], bos.forms[1]])
  history = translated() + [fact(stamp(2, "bo"), :translate(bos)), approval(3, mixed)]
  expect shipped(history, german) is none
}

test "an approved translation that doesn't fit never ships" {
  var forms: List<Text> = [`{n} Datei löschen`]
  if each(false, true) { forms.push("Dateien löschen") }
  misfitting = in_german(delete, forms)
  history = translated()
    + [approval(3, anns), fact(stamp(4, "bo"), :translate(misfitting)), approval(5, misfitting)]
  expect shipped(history, german) == anns
}

test "printf placeholders are checked again at release, whatever another node approved" {
  source = version(1, ["Delete %s (%d)"])
  unchecked = in_german(source, [each("Löschen %d", "(%d) %s", "%s (%d) 5%")])
  history = [
    fact(stamp(1), :add("delete", source)),
    fact(stamp(2, "ann"), :translate(unchecked)),
    approval(3, unchecked),
  ]
  expect shipped(history, german) is none
}

test "outer line breaks are checked again at release, whatever another node approved" {
  source = version(1, ["Done\n"])
  unchecked = in_german(source, [each("Fertig", "\nFertig\n")])
  history = [
    fact(stamp(1), :add("done", source)),
    fact(stamp(2, "ann"), :translate(unchecked)),
    approval(3, unchecked),
  ]
  expect shipped(history, german) is none
}

test "a rewording stops the old translation, and the same words need a new approval" {
  carried = in_german(erase, anns.forms)
  history = translated() + [
    approval(3, anns),
    fact(stamp(4), :reword(erase)),
    fact(stamp(5, "ann"), :translate(carried)),
  ]
  expect shipped(history, german) is none
  expect shipped(history + [approval(6, carried)], german) == carried
}

test "a translation of the old source with a far later stamp displaces nothing" {
  current = in_german(erase, bos.forms)
  history = translated() + [
    fact(stamp(2), :reword(erase)),
    fact(stamp(3, "bo"), :translate(current)),
    approval(4, current),
    approval(Int.max_value(), anns),
  ]
  expect shipped(history, german) == current
  expect open_wordings(history, erase, german) == [current]
}

// The string has been reworded since Ann's translation was approved.
fn reworded() -> List<Frozen<Fact>> {
  translated() + [approval(3, anns), fact(stamp(4), :reword(erase))]
}

test "a kept wording counts as written and approved, and the later keep ships" {
  (first, second) = (in_german(erase, anns.forms), in_german(erase, bos.forms))
  history = reworded() + [fact(stamp(5), :keep(first))]
  expect shipped(history, german) == first
  expect is_translated(history, first)

  kept_again = history + [fact(stamp(6), :keep(second))]
  expect shipped(kept_again, german) == second
  expect review_of(first, kept_again, german) == :approved_earlier
}

test "no keep displaces an approved translation of the current source, however late it is" {
  current = in_german(erase, bos.forms)
  history = reworded() + [
    fact(stamp(5, "bo"), :translate(current)),
    approval(6, current),
    fact(stamp(each(5, 6, Int.max_value()), "zoe"), :keep(in_german(erase, anns.forms))),
  ]
  expect shipped(history, german) == current
}

test "a kept wording is checked again at release, whatever another node kept" {
  unchecked = in_german(erase, [anns.forms[0], each("Dateien", "\{n}\n", "\{n}\u{0}", "\{n}\u{4}")])
  expect shipped(reworded() + [fact(stamp(5), :keep(unchecked))], german) is none
}
