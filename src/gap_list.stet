// A scan's gaps as they're stored. A filter can have two gaps for each routine that it lists, so a
// stored gap has a small, fixed size, and each name is kept only once.
import server/store
import ./call_table { Call }
import ./filter { Reason }
import ./scan { Gap }

// A token or a routine.
type Name = Text where 1 <= it.size <= 64

// A `token` or a `routine` here is a position in `GapList.names`.
data PackedCall { token: u32, number: u32, by: Reason }
data PackedGap { routine: u32, allowed: PackedCall, denied: PackedCall }

pub type GapList { names: List<Name>, packed: List<PackedGap> }
  claim every gap in @packed { gap.has_names_in(@names) }

pub GapList is store.Row

pub data SavedGaps { names: List<Name>, packed: List<PackedGap> }

// A list grows by doubling as it's read, so without this a restart could double a report's size.
pub GapList is StandIn {
  is_lossless = true
  fn stand_in(self) -> SavedGaps { SavedGaps { names: @names, packed: @packed } }

  fn from_stand_in(take saved: SavedGaps) -> GapList? {
    saved.names.shrink_to_fit()
    saved.packed.shrink_to_fit()
    if not saved.packed.all(gap => gap.has_names_in(saved.names)) { return none }
    GapList { names: saved.names, packed: saved.packed }
  }
}

fn PackedGap.has_names_in(self, names: [Name]) -> Bool {
  @routine < names.size and @allowed.token < names.size and @denied.token < names.size
}

fn PackedGap.unpack(self, names: [Name]) -> Gap {
  require @has_names_in(names)

  Gap {
    routine: names[@routine],
    allowed: Call { token: names[@allowed.token], number: @allowed.number },
    allowed_by: @allowed.by,
    denied: Call { token: names[@denied.token], number: @denied.number },
    denied_by: @denied.by,
  }
}

pub fn GapList.new(gaps: [Gap]) -> GapList {
  claim result.items() == gaps

  var names = Set<Name>()
  for index, gap in gaps {
    invariant names.size <= 3 * index
    invariant every done in gaps[..index] {
      names.has(done.routine) and names.has(done.allowed.token) and names.has(done.denied.token)
    }

    names.add(gap.routine)
    names.add(gap.allowed.token)
    names.add(gap.denied.token)
  }

  packed = gaps.map(gap => PackedGap {
    routine: position_of(gap.routine, names),
    allowed: pack(gap.allowed, gap.allowed_by, names),
    denied: pack(gap.denied, gap.denied_by, names),
  })

  GapList { names: names.keys(), packed }
}

fn pack(call: Call, by: Reason, names: Set<Name>) -> PackedCall {
  PackedCall { token: position_of(call.token, names), number: u32(call.number), by }
}

fn position_of(name: Name, names: Set<Name>) -> u32 {
  u32(names.position(name) else panic("every name was added"))
}

// How claims name the gaps. Code uses `at`, so that it doesn't unpack them all at once.
pub spec fn GapList.items(self) -> [Gap] { @packed.map(gap => gap.unpack(@names)) }

pub fn GapList.size(self) -> Size {
  claim result == @items().size

  @packed.size
}

pub fn GapList.at(self, index: Size) -> Gap {
  require index < @size()
  claim result == @items()[index]

  @packed[index].unpack(@names)
}
