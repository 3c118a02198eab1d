// A stack whose newest entries are in a ring of registers, and whose older ones are in memory.
import ./chip { Registers }
import ./program { PlainStack }

const max_registers = 64

// `rotate` and `over` each need three registers at once.
pub type RegisterCount = Int where 3 <= it <= max_registers

// How one of the two stacks is built. The background hardware tries to keep `margin` registers free
// and as many filled, so 0 turns it off. A margin over half would have it undo its own work.
pub data StackShape {
  registers: RegisterCount = 8,
  margin: Size = 2,
  max_depth: Size = 1024,  // This counts the entries in memory too.
} where 2 * margin <= registers, "the margin can be at most half of the registers"

// An entry that's moved from the registers to memory, or back.
pub type Move = spill | fill

// Why an operation can't use a stack yet. A move cures the first two, and nothing cures the others.
pub type Obstacle = registers_full | registers_empty | overflow | underflow

// Counting from the bottom of the stack, entry i is in `spilled[i]` if there is one, and otherwise
// in `ring[i % max_registers]`. So no move or push has to shift the others.
pub type Stack {
  pub readonly shape: StackShape,
  ring: [u32; max_registers] = [0; max_registers],
  spilled: List<u32> = [],
  pub readonly depth: Size = 0,
  pub readonly deepest: Size = 0,
}
  claim 0 <= @depth - @spilled.size <= @shape.registers
  claim @depth <= @deepest <= @shape.max_depth

pub fn Stack.new(shape: StackShape) -> Stack { Stack { shape } }

// How many entries are in registers.
pub fn Stack.held(self) -> Int { @depth - @spilled.size }

// Returns every entry, from the bottom up.
pub fn Stack.entries(self) -> List<u32> {
  claim result.size == @depth and every i in 0..@depth { result[i] == @entry(i) }

  List.filled_by(@depth, i => @spilled.get(i) else @ring[i % max_registers])
}

// Returns what's in the way of an operation that replaces the top `taken` entries with `left` ones.
pub inline fn Stack.obstacle(self, taken: u8, left: u8) -> Obstacle? {
  if taken > 0 and @held() < taken {
    return if @depth < taken { :underflow } else { :registers_empty }
  }

  if left > taken {
    if @depth - taken + left > @shape.max_depth { return :overflow }
    if @held() - taken + left > @shape.registers { return :registers_full }
  }

  none
}

// Returns the move that the background hardware would make if the bus were free.
pub inline fn Stack.wanted_move(self) -> Move? {
  // It never undoes its own work, since a move toward one margin doesn't cross the other.
  claim if result == :spill { @held() - 1 >= @shape.margin }
  claim if result == :fill { @shape.registers - (@held() + 1) >= @shape.margin }

  if @held() > @shape.registers - @shape.margin { return :spill }
  if @held() < @shape.margin and not @spilled.is_empty() { :fill } else { none }
}

pub inline fn Stack.push(edit self, value: u32) {
  proved require @held() < @shape.registers and @depth < @shape.max_depth
  claim @depth == old @depth + 1 and @entry(old @depth) == value
  claim @agrees_with(old self, old @depth)
  claim @deepest == max(old @deepest, @depth)

  @ring[@depth % max_registers] = value
  @depth += 1
  if @depth > @deepest { @deepest = @depth }
}

pub inline fn Stack.top(self) -> u32 {
  proved require @held() > 0
  claim result == @entry(@depth - 1)

  @ring[(@depth - 1) % max_registers]
}

// This is a pop and then a push, without their bookkeeping.
pub inline fn Stack.replace_top(edit self, value: u32) {
  proved require @held() > 0
  claim @depth == old @depth and @entry(@depth - 1) == value
  claim @agrees_with(old self, @depth - 1)

  @ring[(@depth - 1) % max_registers] = value
}

pub inline fn Stack.pop(edit self) -> u32 {
  proved require @held() > 0
  claim @depth == old @depth - 1 and result == (old self).entry(@depth)
  claim @agrees_with(old self, @depth)

  @depth -= 1
  @ring[@depth % max_registers]
}

// Spills the oldest entry in the registers, or brings back the newest one in memory.
pub inline fn Stack.make(edit self, move: Move) {
  proved require @can_make(move)

  // A move changes where an entry is kept, and nothing that a program could see.
  claim @depth == old @depth and @agrees_with(old self, @depth)
  claim @as_plain() == (old self).as_plain()
  claim @held() == (old self).held() + if move == :spill { -1 } else { 1 }

  match move {
    :spill => @spilled.push(@ring[@spilled.size % max_registers])
    :fill => {
      value = @spilled.pop() else panic("a fill needs an entry in memory")
      @ring[@spilled.size % max_registers] = value
    }
  }
}

// The entry at a position, counting from the bottom, wherever it's kept.
pub spec fn Stack.entry(self, i: Int) -> u32 {
  @spilled.get(i) else @ring[i.floor_mod(max_registers)]
}

// The stack as a program sees it, with no registers.
pub spec fn Stack.as_plain(self) -> PlainStack {
  PlainStack { entries: @all_entries(), max_depth: @shape.max_depth, deepest: @deepest }
}

pub spec fn Stack.as_registers(self) -> Registers {
  Registers { size: @shape.registers, margin: @shape.margin, held: @depth - @in_memory() }
}

spec fn Stack.all_entries(self) -> [u32] {
  opaque

  claim result.size == @depth and every i in 0..@depth { result[i] == @entry(i) }

  range_list(0, @depth).map(i => @entry(i))
}

// Whether two stacks have the same bottom `count` entries.
pub spec fn Stack.agrees_with(self, other: Stack, count: Int) -> Bool {
  every i in 0..count { @entry(i) == other.entry(i) }
}

// Whether two stacks are the same apart from their registers, and so to a program.
pub spec fn Stack.looks_like(self, other: Stack) -> Bool {
  @depth == other.depth
    and @agrees_with(other, @depth)
    and @deepest == other.deepest
    and @shape.max_depth == other.shape.max_depth
}

// Whether there's an entry to move, and somewhere to put it.
pub spec fn Stack.can_make(self, move: Move) -> Bool {
  if move == :spill { @held() > 0 } else { @held() < min(@depth, @shape.registers) }
}

// Whether it has `taken` entries, and may have `left` in their place.
pub spec fn Stack.allows(self, taken: Int, left: Int) -> Bool {
  taken <= @depth and @depth - taken + left <= @shape.max_depth
}

pub spec fn Stack.in_memory(self) -> Int { @spilled.size }

// How many operands are missing from the registers, plus how many results wouldn't fit there.
pub spec fn Stack.moves_needed(self, taken: Int, left: Int) -> Int {
  held = @depth - @in_memory()
  max(taken - held, 0) + max(held - taken + left - @shape.registers, 0)
}
