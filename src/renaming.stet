// The route that renames a filter.
import error
import json { Json }
import server/http { Request, Response, SignedIn }
import server/verbs { Verbs }
import ./access
import ./filters
import ./state { database, FilterName, State }

pub fn add_routes(edit router: http.Router<Text>) {
  router.write("POST /teams/:team/filters/:name/rename", rename)
}

// The router makes these checks on a name in a path, so no route could reach a filter whose name
// fails them. It looks for dots around `\` and `;` too, since some proxies split a path there.
fn fits_in_path(name: Str) -> Bool {
  not name.bytes.any(byte => byte == '/' or byte < ' ' or byte == 0x7f)
    and not name.split_in(separators).any(part => part == "." or part == "..")
}

const separators = ascii_set(`\;`)

type NewName = FilterName
  where fits_in_path(it), "can't have a slash, a control character, or . or .. by itself"

data Renaming is Json { name: NewName }

fn rename(
  caller: SignedIn<Text>,
  request: Request,
  team: Str,
  name: FilterName,
  sent: http.Later<Renaming>,
) -> Response {
  database.write(request, caller, (state, tx) => {
    // An outsider gets 404, whatever is in the body.
    access.permit_filter_change(state, tx, team)
    new_name = sent.read().name
    move_filter(edit state, team, name, new_name)
    http.json_of(200, filters.summary(state, tx.members, caller, team, new_name))
  })
}

fn move_filter(edit state: State, team: Str, name: Str, new_name: Str) {
  claim succeeds
    == (old state.filters.has((team, name))
      and (new_name == name or not old state.filters.has((team, new_name))))

  claim if fails or new_name == name { identical(state, old state) }
  claim if succeeds {
    identical(state.filters.row((team, new_name)), (old state).filters.row((team, name)))
      and (new_name == name or state.filters.row((team, name)) is none)
  }

  claim every key: (Text, Text) {
    if key != (team, name) and key != (team, new_name) {
      identical(state.filters.row(key), (old state).filters.row(key))
    }
  }

  // No filter is lost, copied or overwritten.
  claim state.filters.size() == old state.filters.size()

  row = error.found(state.filters.get((team, name)))
  if new_name == name { return }
  if state.filters.has((team, new_name)) {
    fail error.conflict("the team has another filter with that name", code: "name_taken")
  }

  state.filters.remove((team, name))
  state.filters.insert((team, new_name), row)
}
