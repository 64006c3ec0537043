// A service that finds the gaps in teams' call filters. NOTES.md lists the rules that must always
// hold.

import cores
import settings
import system
import server/account
import server/api_keys
import server/auth
import server/config
import server/http
import server/members
import server/private_rows
import server/saved_state
import server/slots
import ./access
import ./accounts
import ./audit_log
import ./capacity { Capacity }
import ./filters
import ./gaps
import ./invitations
import ./join_code { JoinCode }
import ./keys
import ./policy_downloads
import ./privacy
import ./renaming
import ./scanner
import ./state { database }
import ./teams

// A team's rows can only be read by those whom access.stet has let in, by their scan, and by
// the rules.
claim never uses private_rows.read_as except [
  access.viewer_for,
  access.viewer_for_filters,
  access.awaiting_scan,
  access.oldest_pending_scan,
  state.State.rules,
]

// The route that checks the join code is the only one that signs anyone up.
claim never uses account.sign_up_with_rules except [accounts.join]

// Only an invitation or a key lets anyone new into a team, and a session alone can't make either.
claim never uses state.Invitation.new except [invitations.invite]
claim never uses api_keys.add except [api_keys.create]
claim never uses api_keys.create except [keys.create]

fn add_routes(edit router: http.Router<Text>) {
  accounts.add_routes(edit router)
  teams.add_routes(edit router)
  invitations.add_routes(edit router)
  keys.add_routes(edit router)

  // A team's key works on these routes alone. "_" stands for a member's session.
  router.with(http.Options { caller_kinds: ["_", "team_key"] }, group => {
    filters.add_routes(edit group)
    gaps.add_routes(edit group)
    policy_downloads.add_routes(edit group)
    renaming.add_routes(edit group)
  })

  scanner.add_background_work(edit router)
  router.health("/healthz", () => true)
}

fn sign_in(request: http.SignInRequest) -> auth.SignIn<Text> {
  members.identify_caller(request, database.members())
}

// HOSTS lists the names that the server answers to, and DATA is the folder for its data.
fn main() {
  system.private_file_modes()  // so that this machine's other users can't read what it saves
  host = settings.host("HOST") else "127.0.0.1"
  port = settings.port("PORT") else 8080

  http_config = http.Config { max_body: 65_536, max_body_memory: capacity.max_body_memory() }

  // This ignores the Idempotency-Key header. The library only limits the replies that it keeps for
  // each caller, so a few callers could fill the memory with them.
  store_options = saved_state.Options { idempotency_key_ttl: 0s }

  // Check the settings first, since opening the data may upgrade it, and that can't be undone.
  http_config.validate(host)
  (room, code) = (capacity.from_settings(), join_code.from_settings())
  with settings.Given<Capacity> = settings.give(room),
      settings.Given<JoinCode> = settings.give(code),
      slots.Slots = slots.SlotTable.new(),
      saved_state.Store = database.open(store_options),
      scanner.Workers = scanner.new_workers() {
    cores.each(config.core_count(port), _ => {
      http.serve(
        host,
        port,
        http_config,
        sign_in,
        http.coded_errors,
        add_routes,
        store: database.upkeep(),
        order: audit_log.LogKnownIds {},
      )
    })
  }
}
