import ./catalog { catalog }
import ./history { current_source }
import ./project

type FewNodes = NodeCount where it <= 4
type Chance = Int where 0 <= it <= 60
type Few = Int where 1 <= it <= 9

// The crowd signs each form, and ends it with a source's text, so these checks need none of the
// program's rules.
fn expect_sound_catalogs(project: project.Project) {
  for language in crowd.languages {
    for entry in catalog(project, language) {
      source = current_source(project.history(entry.string)) else panic("it has a source")
      forms = entry.wording.forms
      expect forms.size == (if source.forms.size == 2 { language.plural_forms.size } else { 1 })
      for form in forms {
        expect form.cut(']').0 == forms[0].cut(']').0
        expect form.starts_with("[{language.code} ")
        expect [`{n}`, `{place}`, `{user}`].all(
          name => form.count(name) == source.forms[0].count(name)
        )
      }
    }
  }
}

test "whatever fails, catalogs stay sound, no confirmed edit is lost, and the nodes end up agreeing" (
  seed: Int,
  nodes: FewNodes,
  loss: Chance,
  duplicates: Chance,
  crashes: Chance,
  delay: Few,
  batch: Few,
) {
  var run = Simulation(nodes, Conditions { loss, duplicates, crashes, delay, batch }, seed)
  for step in 0..80 {
    run.step()
    node = run.net.node(step % nodes) catch :down(_) { continue }
    expect_sound_catalogs(node.replica.project)
  }

  run.finish()
  expect run.has_lost_nothing()
  expect run.nodes_agree()
  first = report.release(run.net.node(0).replica.project, crowd.languages)
  for id in 0..nodes {
    run.net.crash(id)
    run.net.restart(id)
    expect report.release(run.net.node(id).replica.project, crowd.languages) == first
  }

  facts = run.net.node(0).replica.by_author.values().flat_map(made => made)
  expect Set.of(facts.map(fact => fact.stamp)).size == facts.size
}

test "the final checks notice an edit that hasn't reached everyone" {
  var run = Simulation(2, Conditions { loss: 100 }, 1)
  run.step()
  expect not run.has_lost_nothing()
  expect not run.nodes_agree()
}
