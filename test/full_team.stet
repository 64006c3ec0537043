// Fills a team up to its quotas in the built server, which has real limits on time and memory.
import exec
import json
import ./steps { submit }

// Each rule names another token that isn't declared, and JSON takes six bytes for most of theirs.
fn filter_of_undeclared_tokens() -> Text {
  rules = List.filled_by(4096, i => {
    token = json.quote("{i}".pad_start(64, '\u{1}'))
    "\{\"token\":{token},\"from\":0,\"to\":0,\"action\":\"deny\"}"
  })

  table = `{"a":{"alternate_abi":true,"routines":[]}}`
  "\{\"default\":\"allow\",\"rules\":[{rules.join(",")}],\"table\":{table}}"
}

fn list_the_most_filters() {
  api = steps.sign_up("ann")
  (team, filter) = (steps.create_team(api), filter_of_undeclared_tokens())
  for i in 0..100 { submit(api, team, "{i}", filter) }
  if steps.summaries(api, team).size != 100 { panic("the list lacks some filters") }
}

fn main() {
  server = steps.start()
  list_the_most_filters()
  if exec.stop(server, :term, 30s) is not :exited(0) { panic("the server didn't stop cleanly") }
}
