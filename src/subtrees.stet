// The stored sets of the subtrees at the ends of branches. Only the ends that a search reads are
// given room, since it's faster the less memory it touches.
import ./classes { is_open, joined, meet }
import ./fitch { Block, Lane, Row, Subtree, block_size, empty_row, in_each_lane, is_layout }
import ./packed { Packed }
import ./topology { End }
import ./wordlist { Language }

// Where an end's rows start. A language's known classes are its sets. A u32 covers 256 GB of rows.
pub type Room { sets: u32, known: u32 }

// Reading from here panics.
const nowhere = Room { sets: u32.max_value(), known: u32.max_value() }

pub type Subtrees {
  pub readonly language_count: Size,
  pub readonly blocks: List<Block>,
  pub readonly width: u32,
  pub readonly unavoidable_changes: Int,
  rows: List<Row>,
  rows_in_use: Size,
  rooms: List<Room>,
  pub readonly table: ProofOnly<Packed>,
}
  claim is_layout(@blocks, @width)
  // The languages' rows stay as they were packed, because every other end has its room after them.
  claim @table.language_count == @language_count
    and @table.blocks == @blocks
    and @table.width == @width
    and @table.unavoidable_changes == @unavoidable_changes
  claim @table.rows.size == @language_count * @width and @table.rows.is_prefix_of(@rows)
  claim @table.rows.size <= min(@rows_in_use, nowhere.sets) and @language_count <= @rooms.size
  claim every end, room in @rooms {
    if end < @language_count {
      room.sets == end * @width
    } else {
      min(room.sets, room.known) >= @table.rows.size
    }
  }

// The most rows that a tree takes: one set of them for each language, and two for each end of an
// inner branch.
pub fn most_rows(language_count: Size, width: Size) -> Size { 5 * language_count * width }

// Takes the languages' sets, one after another. At first no other end has room.
pub fn Subtrees.new(
  language_count: Size,
  take blocks: List<Block>,
  width: Size,
  take rows: List<Row>,
  unavoidable_changes: Int,
) -> Subtrees {
  require rows.size == language_count * width, rows.size <= nowhere.sets, language_count >= 2
  proved require is_layout(blocks, width)
  claim result.table
    == Packed { language_count, blocks: old blocks, width, rows: old rows, unavoidable_changes }

  var rooms = List.filled(topology.full_end_count(language_count), nowhere)
  for language in 0..language_count {
    rooms[language] = Room { sets: u32(language * width), known: u32(language * width) }
  }

  Subtrees {
    table: proof_only(Packed { language_count, blocks, width, rows, unavoidable_changes }),
    language_count,
    blocks,
    width: u32(width),
    unavoidable_changes,
    rows_in_use: rows.size,
    rows,
    rooms,
  }
}

// The classes that the subtree's root may have in a shortest history of that subtree alone.
pub inline fn Subtrees.sets_of(self, end: End) -> [Row] {
  claim result == @sets(end) and result.size == @width

  @rows_at(@rooms[end].sets)
}

// What's stored for an end, for claims.
pub spec fn Subtrees.sets(self, end: Int) -> [Row] { @part(@rooms.get(end)?.sets else -1) }
pub spec fn Subtrees.known(self, end: Int) -> [Row] { @part(@rooms.get(end)?.known else -1) }

spec fn Subtrees.part(self, start: Int) -> [Row] {
  if 0 <= start <= @rows.size - @width { @rows[start..start + @width] } else { [] }
}

pub inline fn Subtrees.subtree(self, end: End) -> Subtree {
  claim result.sets == @sets(end) and result.known == @known(end)

  room = @rooms[end]
  Subtree { sets: @rows_at(room.sets), known: @rows_at(room.known) }
}

// The changes that joining two subtrees adds to the score.
pub inline fn Subtrees.changes(self, left: End, right: End) -> Int {
  claim result == fitch.weigh(
    @blocks,
    lane => classes.need_a_change(lane.of(@sets(left)), lane.of(@sets(right))),
  )

  fitch.changes(@blocks, @sets_of(left), @sets_of(right))
}

// Works out all that's stored for an end, from its children.
pub inline fn Subtrees.refresh(edit self, end: End, left: End, right: End) {
  require end >= @language_count

  fitch.unite(@width, edit @rows, @rooms[left].known, @rooms[right].known, @rooms[end].known)
  _ = @join(end, left, right)
}

// The same for an end that has the languages it had before. Returns whether anything changed.
pub inline fn Subtrees.join(edit self, end: End, left: End, right: End) -> Bool {
  require end >= @language_count

  Room { sets, known } = @rooms[end]
  fitch.join(@blocks, edit @rows, @rooms[left].sets, @rooms[right].sets, sets, known)
}

// Works out a fork's sets again, and panics if that changes anything.
pub inline fn Subtrees.confirm(edit self, end: End, left: End, right: End) {
  require end >= @language_count
  claim identical(self, old self) and @is_parent(end, left, right)

  Room { sets, known } = @rooms[end]
  (on_left, on_right) = (@rooms[left].sets, @rooms[right].sets)
  last = @rows.size - @width
  for start in [sets, known, on_left, on_right] {
    if start > last { panic("a subtree has no room") }
  }

  for (written, other) in [
    (sets, known),
    (sets, on_left),
    (sets, on_right),
    (known, on_left),
    (known, on_right),
  ] {
    if (Int(written) - other).abs() < @width { panic("two subtrees share a room") }
  }

  if fitch.join(@blocks, edit @rows, on_left, on_right, sets, known) {
    panic("a subtree's sets are out of date")
  }

  prove every block in @blocks {
    every index in 0..block_size { @is_parent_in(Lane { block, index }, end, left, right) }
  } by {
    spec lane = Lane { block, index }
    fitch.lane_of_a_part(lane, @rows, sets, sets + @width)
    fitch.lane_of_a_part(lane, @rows, known, known + @width)
    fitch.lane_of_a_part(lane, @rows, on_left, on_left + @width)
    fitch.lane_of_a_part(lane, @rows, on_right, on_right + @width)
  }
}

pub spec fn Subtrees.is_parent(self, end: Int, left: Int, right: Int) -> Bool {
  in_each_lane(@blocks, lane => @is_parent_in(lane, end, left, right))
}

// The end has the set that Fitch's rule gives it, and the right note of whether it's open.
pub spec fn Subtrees.is_parent_in(self, lane: Lane, end: Int, left: Int, right: Int) -> Bool {
  (one, other) = (lane.of(@sets(left)), lane.of(@sets(right)))
  lane.of(@sets(end)) == joined(one, other) and is_open(lane.of(@known(end))) != meet(one, other)
}

pub fn Subtrees.covers_child(self, end: End, child: End) -> Bool {
  claim if result { @covers(end, child) }

  fitch.covers_child(@blocks, @subtree(end).known, @subtree(child))
}

pub spec fn Subtrees.covers(self, end: Int, child: Int) -> Bool {
  in_each_lane(
    @blocks,
    lane => classes.covers(lane.of(@known(end)), lane.of(@known(child)), lane.of(@sets(child))),
  )
}

pub proof fn has_a_languages_sets(subtrees: Subtrees, language: Language) {
  require language < subtrees.language_count
  claim subtrees.table.are_sets_of(subtrees.sets(language), :language(language))
}

pub inline fn Subtrees.add_known(edit self, end: End, language: Language) {
  require end >= @language_count

  fitch.unite(@width, edit @rows, @rooms[end].known, @rooms[language].known, @rooms[end].known)
}

// What's in the room is arbitrary until it's written.
pub inline fn Subtrees.make_room(edit self, end: End) {
  require end >= @language_count

  @rooms[end] = Room { sets: u32(@rows_in_use), known: u32(@rows_in_use + @width) }
  @rows_in_use += 2 * Int(@width)
  @rows.grow_to(@rows_in_use, empty_row())
}

pub inline fn Subtrees.room_of(self, end: End) -> Room { @rooms[end] }

pub inline fn Subtrees.give_room(edit self, end: End, room: Room) {
  require end >= @language_count, min(room.sets, room.known) >= @language_count * @width

  @rooms[end] = room
}

// Takes back the room of all but the languages.
pub fn Subtrees.clear_forks(edit self) {
  @rows_in_use = @language_count * @width
  @rooms[@language_count..].fill(nowhere)
}

inline fn Subtrees.rows_at(self, start: Size) -> [Row] { @rows[start..start + @width] }
