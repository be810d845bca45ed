// These tests run main as a process on a simulated machine, which can crash or run two at once.
import server/scenarios
import ./main { cold_block }

const one_region = """
  \{
    "blocks": [\{"name": "a", "size": 2}],
    "regions": [\{"start": 0, "end": 1, "handler": 1, "depth": 0}],
    "order": ["a"]
  }
  """

fn with_machine(scene: fn()) {
  scenarios.run(
    main.main,
    autostart: false,
    files: [("function", cold_block), ("other", one_region), ("table", "earlier")],
    scene,
  )
}

test "whatever fails, the saved table is the earlier one or the new one" with scenarios {
  with_machine(() => scenarios.check_all_or_nothing("function -o table"))
}

test "two runs that save to one file leave one of their tables" with scenarios {
  with_machine(() => scenarios.check_concurrent("function -o table", "other -o table"))
}
