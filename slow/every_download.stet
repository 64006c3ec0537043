// Floods the built server with each kind of download, at its costliest. It can take over a minute,
// so the gate doesn't run it. README.md says how to.
import ../test/built_server { Server }
import ../test/download_steps { Scene }
import ../test/filters { Policy, Rule, filter_json, table_of, tokens_of_quotes }
import ../test/steps

// It has 131,072 violations, and its rules make them as slow to find as they can be while there's
// still room for a repair.
fn policy_of_slow_violations() -> Text {
  tokens = tokens_of_quotes()
  rules = List.filled_by(4032, i => {
    Rule { token: tokens[i % 32], from: i / 32 * 2, to: i / 32 * 2, action: "allow" }
  })

  table = table_of(tokens, List<Text>.filled(2048, "a"))
  filter_json(rules, table, Policy { block: ["a"], waive: [] })
}

fn main() {
  server = Server(memory: "600M")
  scene = Scene()
  for _ in 0..3 { scene.flood(15, "gaps.csv", 129_024 + 1) }

  steps.submit(scene.bo, scene.busy, "0", policy_of_slow_violations())
  steps.wait_for_scans(scene.bo, scene.busy)
  scene.flood(1, "violations.csv", 131_072 + 1)
  scene.flood(1, "repaired", 1)
  scene.flood(1, "source", 1)
  server.stop()
}
