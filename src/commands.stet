// Turns a typed line into commands. Of the game's state, it only asks which things have arrived.
import ./ledger { Ledger, Tree }
import ./loot { Loot }
import ./pod { Dolphin, Task }
import ./river { Height }

// An order that names no dolphin goes to the best one that's free.
pub type Command =
  | order(Dolphin?, Task)
  | go
  | wait(Height)
  | leave
  | look
  | ledger
  | pod
  | help
  | quit

pub type Mistake =
  | unknown_word(Text)
  | unknown_item(Text)
  | unknown_tree(Text)
  | ambiguous(Text, List<Text>)
  | usage(Text)
  | not_last

// `leave` and `quit` have no short form, since they can't be taken back.
table Verb | short: Str? | usage: Str {
  pinch    | "p"         | "pinch THING"
  wedge    | "w"         | "wedge THING TREE"
  fetch    | "f"         | "fetch THING"
  fish     | none        | "DOLPHIN fish"
  go       | "g"         | "go"
  wait     | none        | "wait HEIGHT, from 1 to 15"
  leave    | none        | "leave"
  look     | "l"         | "look"
  ledger   | none        | "ledger"
  pod      | none        | "pod"
  help     | "?"         | "help"
  quit     | none        | "quit"
}

const filler: List<Text> = ["the", "in", "into", "up"]

pub fn Command.ends_the_line(self) -> Bool { self is :go | :wait(_) | :leave | :quit }

pub fn parse(line: Str, book: Ledger) -> List<Command> {
  // Nothing can be ordered for a week whose warnings haven't been shown yet.
  claim if succeeds {
    every at in 0..result.size - 1 { not result[at].ends_the_line() }
  }

  var commands = List<Command>()
  for phrase in line.lower_ascii().split(',') {
    words = phrase.words().filter(word => not filler.any(each => each == word))
    if words.is_empty() { continue }
    if commands.last() is some(last) and last.ends_the_line() { fail Mistake.not_last }
    commands.push(parse_phrase(words, book))
  }

  commands
}

fn find_verb(word: Str) -> Verb? {
  Verb.all.first_where(verb => verb.name == word or verb.short == word)
}

fn parse_phrase(words: [Str], book: Ledger) -> Command {
  require not words.is_empty()

  if find_verb(words[0]) is some(verb) { return parse_verb(none, verb, words[1..], book) }
  dolphin =
    complete(words[0], Dolphin.all, each => each.name) else fail Mistake.unknown_word(words[0])
  word = words.get(1) else fail Mistake.usage("{dolphin.name} fish, pinch, wedge or fetch")
  verb = find_verb(word) else fail Mistake.unknown_word(word)
  parse_verb(dolphin, verb, words[2..], book)
}

fn parse_verb(dolphin: Dolphin?, verb: Verb, rest: [Str], book: Ledger) -> Command {
  is_bare = dolphin is none and rest.is_empty()
  match verb {
    :pinch if rest is [item] => :order(dolphin, :pinch(parse_item(item, book)))
    :wedge if rest is [item, tree] =>
      :order(dolphin, :wedge(parse_item(item, book), parse_tree(tree)))
    :fetch if rest is [item] => :order(dolphin, :fetch(parse_item(item, book)))
    :fish if dolphin is not none and rest.is_empty() => :order(dolphin, :fish)
    :go if is_bare => :go
    :wait if dolphin is none and rest is [word] and parse_height(word) is some(height) =>
      :wait(height)
    :leave if is_bare => :leave
    :look if is_bare => :look
    :ledger if is_bare => :ledger
    :pod if is_bare => :pod
    :help if is_bare => :help
    :quit if is_bare => :quit
    else => fail Mistake.usage(verb.usage)
  }
}

spec fn fits_in_ledger(word: Str, item: Loot, book: Ledger) -> Bool {
  book.place(item) != :england and item.name.starts_with(word)
}

// `parse_item` filters twice, by arrival and then by name, while its claim asks both at once. The
// prover needs this lemma to see that they find the same things.
proof fn arrivals_that_fit(word: Str, items: [Loot], book: Ledger) {
  spec arrived = items.filter(item => book.place(item) != :england)
  claim arrived.filter(item => item.name.starts_with(word))
    == items.filter(item => fits_in_ledger(word, item, book))
}

fn parse_item(word: Str, book: Ledger) -> Loot {
  // A start that fits just one thing in the ledger always means that thing.
  claim if Loot.all.count(item => fits_in_ledger(word, item, book)) == 1 {
    succeeds and fits_in_ledger(word, result, book)
  }

  arrived = Loot.all.filter(item => book.place(item) != :england)
  proof arrivals_that_fit(word, Loot.all, book)
  if complete(word, arrived, item => item.name) is some(item) { return item }

  // A thing that's yet to arrive can be named, but is never offered as a choice.
  [awaited] = book.items_at(:england).filter(item => item.name.starts_with(word))
    else fail Mistake.unknown_item(word)
  awaited
}

fn parse_tree(word: Str) -> Tree {
  complete(word, Tree.all, tree => tree.name) else fail Mistake.unknown_tree(word)
}

fn parse_height(word: Str) -> Height? {
  metres = try word.parse_digits(10)
  if 1 <= metres <= river.top { metres } else { none }
}

// Finds the one choice whose name begins with this word.
fn complete<T: Copy>(word: Str, choices: [T], name: fn(T) -> Text) -> T? {
  matches = choices.filter(choice => name(choice).starts_with(word))
  if matches.size > 1 {
    fail Mistake.ambiguous(word, matches.map(choice => name(choice)))
  }

  matches.first()
}
