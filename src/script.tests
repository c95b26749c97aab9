import ./samples { german }

const declarations = "nodes ann bo  # Two people.\nlanguage de one other\n\n"

fn step_of(line: Str) -> Step { parse(declarations + line).lines[0].step }

fn mistake_in(line: Str) -> Text {
  _ = parse(declarations + line) catch e {
    expect e.line_number == 4
    return e.message
  }

  "no mistake"
}

test "declarations, comments and blank lines aren't steps" {
  expect parse(declarations + "settle\r\n") == Script {
    nodes: ["ann", "bo"],
    languages: [german],
    lines: [Line { number: 4, step: :settle }],
  }
}

test step_of {
  `bo: add n "{n} file" "{n} files"`  => :on(1, :perform(:add("n", [`{n} file`, `{n} files`])))
  `ann: reword a "Don't say \"#1\""`  => :on(0, change("a", :reword([`Don't say "#1"`])))
  `ann: rename a~bo.2 file.b`         => :on(0, change("a~bo.2", :rename("file.b")))
  `ann: remove a`                     => :on(0, change("a", :remove))
  `ann: translate a de Öl "zwei Öle"` => :on(0, change("a", :translate(german, ["Öl", "zwei Öle"])))
  `ann: approve a de Öl`              => :on(0, change("a", :approve(german, ["Öl"])))
  `ann: adopt a de 2`                 => :on(0, :adopt("a", german, 2))
  `ann: keep a~bo.2 3`                => :on(0, :keep("a~bo.2", 3))
  `ann: release`                      => :on(0, :release)
  `ann: offline`                      => :on(0, :set_online(false))
  `ann: online`                       => :on(0, :set_online(true))
  `ann: sync bo`                      => :on(0, :sync(1))
  `ann: crash`                        => :on(0, :crash)
  `ann: tear 100`                     => :on(0, :tear(100))
  `ann: restart`                      => :on(0, :restart)
  `wait 7`                            => :wait(7)
}

expect step_of("network") == :network(Conditions {})

expect step_of("network batch 5 delay 4 crashes 3 duplicates 2 loss 1")
  == :network(Conditions { loss: 1, duplicates: 2, crashes: 3, delay: 4, batch: 5 })

test "an export takes its language's latest earlier formula" {
  lines =
    "language ja other\nplurals de A\nplurals de B\nplurals ja C\nbo: export de -\nplurals de D"
  expect step_of(lines) == :on(1, :export(german, "B", "-"))
}

test mistake_in {
  `ann: add a "Open`       => "a quote or an escape isn't finished"
  `ann: add a Save it now` => "a source is one text in quotes, or a singular and a plural"
  `ann: add a~b Open`      => `"a~b" isn't a name, of ASCII letters, digits and ._-@/`
  `ann: translate a de`    => "expected translate KEY LANGUAGE FORM..."
  `ann: approve a fr Oui`  => `"fr" isn't on an earlier language line`
  `cy: crash`              => `"cy" isn't on an earlier nodes line`
  `nodes cy ann`           => "ann is declared twice"
  `language de other`      => "de is declared twice"
  `language fr one one`    => "one is declared twice"
  `language fr`            => "a language needs its plural forms, such as: one other"
  `plurals fr 0`           => `"fr" isn't on an earlier language line`
  `plurals de n != 1`      => "expected plurals LANGUAGE FORMULA, with the formula in quotes"
  `ann: export de -`       => `"de" isn't on an earlier plurals line`
  `ann: export de`         => "expected export LANGUAGE FILE"
  `network loss 101`       => `"101" isn't a number from 0 to 100`
  `network batch 0`        => "a batch needs room for a fact"
  `ann: keep a`            => "expected keep KEY VERSION"
  `ann: keep a -1`         => `"-1" isn't a count`
  `wait -1`                => `"-1" isn't a count`
}

test "an unknown word gets a list of the known ones" {
  expect mistake_in(each("ann:", "ann: dance"))
    .starts_with("expected one of these actions: add, reword")
  expect mistake_in(each("ann release", "nodes")).starts_with("expected nodes NAME...")
  expect mistake_in("network loss").starts_with("expected loss, duplicates")
}
