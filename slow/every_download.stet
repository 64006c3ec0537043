// Floods the built server with each kind of download, at its costliest. It can take over a minute,
// so the gate doesn't run it. README.md says how to.
import json
import ../test/download_steps { Scene }
import ../test/steps

// It has 131,072 violations, and its rules make them as slow to find as they can be while there's
// still room for a repair.
fn costliest_policy() -> Text {
  tokens = List.filled_by(32, i => json.quote(`"`.repeat(62) + i.zero_pad(2)))
  rules = List.filled_by(4032, i => {
    "\{\"token\":{tokens[i % 32]},\"from\":{i / 32 * 2},\"to\":{i / 32 * 2},\"action\":\"allow\"}"
  })

  routines = List.filled_by(2048, i => "[{i},\"a\"]").join(",")
  table = tokens.map(token => "{token}:\{\"alternate_abi\":true,\"routines\":[{routines}]}")
  policy = `{"block":["a"],"waive":[]}`
  "\{\"default\":\"allow\",\"rules\":[{rules.join(",")}],\"table\":\{{table.join(",")}},\"policy\":{policy}}"
}

fn main() {
  server = download_steps.start()
  scene = Scene()
  for _ in 0..3 { scene.flood(15, "gaps.csv", 129_024 + 1) }

  steps.submit(scene.bo, scene.busy, "0", costliest_policy())
  steps.wait_for_scans(scene.bo, scene.busy)
  scene.flood(1, "violations.csv", 131_072 + 1)
  scene.flood(1, "repaired", 1)
  scene.flood(1, "source", 1)
  steps.stop(server)
}
