// The stored sets of the subtrees at the ends of branches. Only the ends that a search reads are
// given room, since it's faster the less memory it touches.
import ./fitch { Block, Row, Subtree, empty_row, is_layout }
import ./topology { End }
import ./wordlist { Language }

// Where an end's rows start. A language's known classes are its sets. A u32 covers 256 GB of rows.
pub type Room { sets: u32, known: u32 }

// Reading from here panics.
const nowhere = Room { sets: u32.max_value(), known: u32.max_value() }

pub type Subtrees {
  pub readonly language_count: Size,
  pub readonly blocks: List<Block>,
  pub readonly width: u32,
  pub readonly unavoidable_changes: Int,
  rows: List<Row>,
  rows_in_use: Size,
  rooms: List<Room>,
}
  claim is_layout(@blocks, @width)

// The most rows that a tree takes: one set of them for each language, and two for each end of an
// inner branch.
pub fn most_rows(language_count: Size, width: Size) -> Size { 5 * language_count * width }

// Takes the languages' sets, one after another. At first no other end has room.
pub fn Subtrees.new(
  language_count: Size,
  take blocks: List<Block>,
  width: Size,
  take rows: List<Row>,
  unavoidable_changes: Int,
) -> Subtrees {
  require rows.size == language_count * width
  proved require is_layout(blocks, width)

  var rooms = List.filled(topology.full_end_count(language_count), nowhere)
  for language in 0..language_count {
    rooms[language] = Room { sets: u32(language * width), known: u32(language * width) }
  }

  Subtrees {
    language_count,
    blocks,
    width: u32(width),
    unavoidable_changes,
    rows_in_use: rows.size,
    rows,
    rooms,
  }
}

// The classes that the subtree's root may have in a shortest history of that subtree alone.
pub inline fn Subtrees.sets_of(self, end: End) -> [Row] { @rows_at(@rooms[end].sets) }

pub inline fn Subtrees.subtree(self, end: End) -> Subtree {
  room = @rooms[end]
  Subtree { sets: @rows_at(room.sets), known: @rows_at(room.known) }
}

// The changes that joining two subtrees adds to the score.
pub inline fn Subtrees.changes(self, left: End, right: End) -> Int {
  fitch.changes(@blocks, @sets_of(left), @sets_of(right))
}

// Works out all that's stored for an end, from its children.
pub inline fn Subtrees.refresh(edit self, end: End, left: End, right: End) {
  fitch.unite(@width, edit @rows, @rooms[left].known, @rooms[right].known, @rooms[end].known)
  _ = @join(end, left, right)
}

// The same for an end that has the languages it had before. Returns whether anything changed.
pub inline fn Subtrees.join(edit self, end: End, left: End, right: End) -> Bool {
  Room { sets, known } = @rooms[end]
  fitch.join(@blocks, edit @rows, @rooms[left].sets, @rooms[right].sets, sets, known)
}

pub inline fn Subtrees.add_known(edit self, end: End, language: Language) {
  fitch.unite(@width, edit @rows, @rooms[end].known, @rooms[language].known, @rooms[end].known)
}

// What's in the room is arbitrary until it's written.
pub inline fn Subtrees.make_room(edit self, end: End) {
  @rooms[end] = Room { sets: u32(@rows_in_use), known: u32(@rows_in_use + @width) }
  @rows_in_use += 2 * Int(@width)
  @rows.grow_to(@rows_in_use, empty_row())
}

pub inline fn Subtrees.room_of(self, end: End) -> Room { @rooms[end] }

pub inline fn Subtrees.give_room(edit self, end: End, room: Room) { @rooms[end] = room }

// Takes back the room of all but the languages.
pub fn Subtrees.clear_forks(edit self) {
  @rows_in_use = @language_count * @width
  @rooms[@language_count..].fill(nowhere)
}

inline fn Subtrees.rows_at(self, start: Size) -> [Row] { @rows[start..start + @width] }
