// Proves that a team's filters and results make no difference to what anyone outside it is sent.
// Nothing calls this code.
import csv
import error
import server/api_keys
import server/http { SignedIn }
import server/members { Members }
import server/private_rows { Private }
import ./call_table { Call }
import ./downloads { Download }
import ./filters { Evaluation, FiltersResponse, Summary }
import ./gaps
import ./policy_downloads
import ./repair { Stop }
import ./state { State, Submission }

// Every GET route that reads filters, with its inputs. Add a case for each new one.
pub type Get =
  | summaries
  | summary(name: Text)
  | source(name: Text)
  | evaluation(name: Text, call: Call)
  | gaps(name: Text, scan_id: Text?)
  | violations(name: Text, scan_id: Text?)
  | repaired(name: Text, scan_id: Text?, stop: Stop)

type Outcome =
  | summaries(FiltersResponse)
  | summary(Summary)
  | source(Text)
  | evaluation(Evaluation)
  | gaps(csv.Writer)
  | violations(csv.Writer)
  | repaired(Text)
  | refused(error.Error)

fn outcome_of(
  state: State,
  accounts: Members,
  caller: SignedIn<Text>,
  team: Str,
  get: Get,
) -> Outcome {
  reply_to(state, accounts, caller, team, get) catch refusal { :refused(refusal) }
}

fn reply_to(
  state: State,
  accounts: Members,
  caller: SignedIn<Text>,
  team: Str,
  get: Get,
) -> Outcome {
  match get {
    :summaries => :summaries(filters.summaries(state, accounts, caller, team))
    :summary(name) => :summary(filters.summary(state, accounts, caller, team, name))
    :source(name) => :source(filters.source(state, accounts, caller, team, name))
    :evaluation(name, call) =>
      :evaluation(filters.evaluation(state, accounts, caller, team, name, call))
    :gaps(name, scan_id) =>
      :gaps(gaps.sheet_for(state, accounts, Download { caller, team, name, scan_id }))
    :violations(name, scan_id) => {
      download = Download { caller, team, name, scan_id }
      :violations(policy_downloads.violations_sheet(state, accounts, download))
    }
    :repaired(name, scan_id, stop) => {
      download = Download { caller, team, name, scan_id }
      :repaired(policy_downloads.repaired_source(state, accounts, download, stop))
    }
  }
}

// Adding, changing or deleting one of `owner`'s filters changes no reply or refusal for an
// outsider, whichever team they ask about.
pub fn hidden_filter_changes_no_reply(
  edit state: State,
  accounts: Members,
  caller: SignedIn<Text>,
  asked_team: Str,
  get: Get,
  owner: Str,
  name: Str,
  other: Submission?,
) -> ProofOnly<Bool> fails nothing {
  claim result

  // This doesn't ask access.stet, or a mistake there would change the rule along with the code.
  if state.memberships.has((owner, caller.id)) or api_keys.team_of(accounts, caller) == owner {
    return proof_only(true)
  }

  // A proof can't compare two walks of a table that has changed. `filters.summaries` claims instead
  // that another team's list has only that team's filters, and main.tests compares the lists.
  if get is :summaries and asked_team != owner { return proof_only(true) }

  before = outcome_of(state, accounts, caller, asked_team, get)
  match other {
    some(submission) => state.filters.put((owner, name), Private(owner, submission))
    none => state.filters.remove((owner, name))
  }

  after = outcome_of(state, accounts, caller, asked_team, get)

  // Taking one route at a time makes the proof quicker and steadier.
  prove if get is :summaries { identical(before, after) }
  prove if get is :summary(_) { identical(before, after) }
  prove if get is :source(_) { identical(before, after) }
  prove if get is :evaluation(_, _) { identical(before, after) }
  prove if get is :gaps(_, _) { identical(before, after) }
  prove if get is :violations(_, _) { identical(before, after) }
  prove if get is :repaired(_, _, _) { identical(before, after) }
  proof_only(identical(before, after))
}
