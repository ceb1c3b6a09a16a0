import random
import statutes { NodeId, Options, Store }
import statutes/device { Device }
import statutes/simulated_disk { SimulatedDisk }
import ./helpers { Withdrawn }
import ./model { Model, contents, random_habits }

fn expect_same_relatives(edit store: Store, model: Model, as_at: Int? = none) {
  var path = List<NodeId>()
  for at, line in model.lines {
    path.truncate(line.depth)
    expect store.parent(line.id, as_at) == path.last()
    path.push(line.id)

    children = model.lines[at..model.branch_end(at)].filter(other => other.depth == line.depth + 1)
    expect store.children(line.id, as_at).map(node => node.id) == children.map(child => child.id)
  }
}

test "a store agrees with a plain list of lines, and passes its audit" (seed: Int) {
  set_time_limit(120s)
  var rng = random.new(seed), model = Model {}, habits = random_habits(edit rng)
  options = Options { cache_pages: [1, 8, 1000][rng.below(3)], log_blocks: 1 + rng.below(100) }
  with Device = SimulatedDisk.new([256, 256, 301, 1024, 16_384][rng.below(5)]) {
    var store = Store.open(options)
    for _ in 0..40 {
      if rng.chance(0.1) { habits = random_habits(edit rng) }
      var amended = copy model
      {
        store.amend((edit draft) => {
          amended.amend_at_random(edit draft, edit rng, habits, changes: rng.below(30))
          if rng.chance(0.1) { fail Withdrawn {} }
        })

        model = amended
      } catch Withdrawn(_) {}

      if rng.chance(0.1) { store = Store.open(options) }
      expect contents(edit store) == model
      expect store.audit().nodes == model.lines.size
    }

    expect_same_relatives(edit store, model)
    model.expect_audits_of_editions(edit store)
    if rng.choice(model.editions) is some(edition) {
      expect_same_relatives(edit store, Model { lines: edition.lines }, as_at: edition.date)
    }
  }
}
