// Turns text into packed words. README.md describes the notation.
import ./isa { Op, Slot, slots_per_word }

pub type Mistake =
  | unknown_word
  | bad_number
  | bad_label
  | missing_operand
  | repeated_label
  | unknown_label
  | out_of_reach
  | too_large
  | number_after_data

// `token` is the part of the source that's at fault.
pub data AssemblyError { line: Int, token: Text, mistake: Mistake }

AssemblyError is Shown {
  fn text(self) -> Text {
    what = match @mistake {
      :unknown_word => "isn't an operation, a number, a label or a directive"
      :bad_number => "isn't a number that fits here"
      :bad_label => "isn't a name of letters, digits and underscores that starts with no digit"
      :missing_operand => "needs an operand after it"
      :repeated_label => "is defined twice"
      :unknown_label => "isn't defined"
      :out_of_reach => "is too far away, even for a jump that has a word to itself"
      :too_large => "would make the program longer than max_words"
      :number_after_data => "follows a word of data, and each word of data needs its own .word"
    }

    "line {@line}: {@token} {what}"
  }
}

type Token { text: Str, line: Int }

fn Token.error(self, mistake: Mistake) -> AssemblyError {
  AssemblyError { line: @line, token: @text, mistake }
}

// A label is known by the order in which it was defined.
type Value = number(u32) | label(Size)

type Statement = label | plain(Op) | literal(Value) | jump(Op, Size) | data(Value) | zeros(u32)

// `token` is the last token of the statement.
type Item { statement: Statement, token: Token }

// `addresses` has one for each number in `labels`.
pub type Output { pub words: List<u32>, labels: Map<Text, Size>, addresses: List<Int> }

pub fn Output.label_addresses(self) -> Map<Text, u32> {
  Map.of_pairs(@labels.map((name, label) => (name, u32(@addresses[label]))))
}

pub fn assemble(source: Str, max_words: Size) -> Output fails AssemblyError {
  claim if succeeds {
    result.words.size <= max_words and result.words.size <= u32.max_value()
  }

  claim terminates

  tokens = tokens_of(source)
  labels = labels_in(tokens)
  items = parse(tokens, labels)

  // How far a jump reaches depends on its slot, and where its label is depends on the other jumps.
  // Giving every jump a new word shows how far ahead each label could be. A jump then shares a word
  // only if it would reach that far, so no choice ever has to be undone.
  loose = lay_out(items, (_, _, _) => false)
  layout = lay_out(items, (so_far, label, place) => {
    item_number = so_far.places.size  // Each earlier item has a place, and this jump has none yet.
    distance = loose.labels[label] - loose.places[item_number].counter
    place.reaches(so_far.labels.get(label) else (place.counter + distance))
  })

  // Whatever the caller allows, every address has to fit in a word.
  limit = min(max_words, u32.max_value())
  for i, item in items {
    end = layout.places[i].counter + item.statement.extra_words()
    if end > limit { fail item.token.error(:too_large) }
  }

  words = encode(items, layout)
  Output { words, labels, addresses: layout.labels }
}

fn tokens_of(source: Str) -> List<Token> {
  var tokens = List<Token>(), line = 0

  // `lines` splits at LF and CR LF, so any CR that's left ends a line by itself.
  for part in source.lines() {
    for content in part.split('\r') {
      line += 1
      (code, _) = content.cut(';')
      for text in code.words() { tokens.push(Token { text, line }) }
    }
  }

  tokens
}

// Numbers the labels in the order of their definitions.
fn labels_in(tokens: [Token]) -> Map<Text, Size> {
  var labels = Map<Text, Size>()
  for token in tokens {
    name = token.text.strip_suffix(":") else continue
    if not is_name(name) { fail token.error(:bad_label) }
    if labels.has(name) { fail token.error(:repeated_label) }
    labels.put(name, labels.size)
  }

  labels
}

fn is_name(text: Str) -> Bool {
  first = text.get(0) else return false
  not first.is_digit() and text.bytes.all(c => c.is_letter() or c.is_digit() or c == '_')
}

fn parse(tokens: [Token], labels: Map<Text, Size>) -> List<Item> {
  var items = List<Item>(), next: Size = 0
  while next < tokens.size {
    token = tokens[next]
    op = Op.from_name(token.text)
    has_operand = op?.kind == :jump or token.text is "literal" | ".word" | ".zeros"
    if has_operand { next += 1 }
    operand = tokens.get(next) else fail token.error(:missing_operand)

    statement: Statement = match (op, token.text) {
      (some(:literal), _) => :literal(value_of(operand, labels))
      (some(named), _) if named.kind == :jump => :jump(named, label_of(operand, labels))
      (some(named), _) => :plain(named)
      (_, ".word") => :data(value_of(operand, labels))
      (_, ".zeros") => :zeros(unsigned_of(operand.text) else fail operand.error(:bad_number))
      _ if token.text.ends_with(":") => :label
      _ if looks_like_number(token) => {
        value = value_of(token, labels)

        // As code, it would put a word of opcodes in what may be meant as a table.
        if items.last()?.statement is some(:data(_)) { fail token.error(:number_after_data) }
        :literal(value)
      }
      else => fail token.error(:unknown_word)
    }

    items.push(Item { statement, token: operand })
    next += 1
  }

  items
}

fn looks_like_number(token: Token) -> Bool { token.text.get(0) is some('0'..='9' | '-') }

fn label_of(token: Token, labels: Map<Text, Size>) -> Size {
  labels.get(token.text) else fail token.error(:unknown_label)
}

fn value_of(token: Token, labels: Map<Text, Size>) -> Value {
  if not looks_like_number(token) { return :label(label_of(token, labels)) }
  :number(number_of(token.text) else fail token.error(:bad_number))
}

// A negative number is stored in two's complement.
fn number_of(text: Str) -> u32? {
  digits = text.strip_prefix("-") else return unsigned_of(text)
  u32.wrap(try i32.of(-Int(try unsigned_of(digits))))
}

fn unsigned_of(text: Str) -> u32? {
  radix = if text.starts_with("0x") { 16 } else { 10 }
  u32.of(try text.trim_prefix("0x").parse_digits(radix))
}

// Where an item goes. `counter` is the program counter as an operation starts, which is also where
// a literal's value or any data goes.
type Place { address: Int, slot: Slot = 0, counter: Int }

// Whether a jump here can go to the target.
fn Place.reaches(self, target: Int) -> Bool {
  u32.of(target) is some(address)
    and u32.of(@counter) is some(counter)
    and isa.jump_target(address, @slot, counter) == address
}

// There's a place for each item, and an address for each label. A layout may be of any size, since
// a trial one can be too large when the real one isn't.
type Layout { places: List<Place> = [], labels: List<Int> = [], size: Int = 0 }

// `may_share` decides whether a jump to a label can have a place in a word that's partly full.
fn lay_out(items: [Item], may_share: fn(Layout, Size, Place) -> Bool) -> Layout {
  claim result.ends_after(items)

  var layout = Layout {}, word_address = 0, slot = slots_per_word
  for item in items {
    var place = Place { address: layout.size, counter: layout.size }
    if item.statement is :plain(_) | :literal(_) | :jump(_, _) {
      if slot < slots_per_word and item.statement is :jump(_, label) {
        shared = Place { address: word_address, slot, counter: layout.size }
        if not may_share(layout, label, shared) { slot = slots_per_word }
      }

      if slot == slots_per_word {
        (word_address, slot) = (layout.size, 0)
        layout.size += 1
      }

      place = Place { address: word_address, slot, counter: layout.size }
    }

    if item.statement is :label { layout.labels.push(layout.size) }
    layout.places.push(place)
    layout.size += item.statement.extra_words()
    slot = if item.statement.ends_word() { slots_per_word } else { slot + 1 }
  }

  layout
}

// Whether each item has a place, and no word comes after those of the last.
spec fn Layout.ends_after(self, items: [Item]) -> Bool {
  if @places.size != items.size { return false }
  last = items.last() else return @size == 0
  @size == @places[items.size - 1].counter + last.statement.extra_words()
}

// How many whole words it takes, apart from any slot.
table Statement.extra_words(self) -> u32 {
  :literal(_) or :data(_) => 1
  :zeros(count)           => count
  else                    => 0
}

// Whether the next operation has to go in a new word.
table Statement.ends_word(self) -> Bool {
  :plain(:fetch | :exit | :halt) => true
  :plain(_) or :literal(_)       => false
  else                           => true
}

fn encode(items: [Item], layout: Layout) -> List<u32> {
  claim if succeeds { result.size == layout.size }

  var words = List.filled(layout.size, u32(0))
  for i, place in layout.places {
    match items[i].statement {
      :plain(op) => words[place.address] |= isa.in_slot(op, place.slot)
      :literal(value) => {
        words[place.address] |= isa.in_slot(:literal, place.slot)
        words[place.counter] = layout.bits_of(value)
      }
      :jump(op, label) => {
        target = layout.labels[label]
        if not place.reaches(target) { fail items[i].token.error(:out_of_reach) }
        address = u32(target) & isa.address_mask(place.slot)
        words[place.address] |= isa.in_slot(op, place.slot) | address
      }
      :data(value) => words[place.address] = layout.bits_of(value)
      :label | :zeros(_) => {}
    }
  }

  words
}

fn Layout.bits_of(self, value: Value) -> u32 {
  match value {
    :number(number) => number
    :label(label) => u32(@labels[label])
  }
}
