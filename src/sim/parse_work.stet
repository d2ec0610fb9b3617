// Reads the `work` blocks of a scenario file.
import /src/node/protocol { NodeName }
import /src/node/work { Argument, Catalog, Invocation, Step, Work, tree_depth }
import ./line { Line }

// A `work` line and the steps below it.
pub data Block { head: Line, steps: List<Line> }

pub data Signature { parameters: List<Text>, hosts: List<NodeName> }
pub type Signatures = Map<Text, Signature>

pub fn read_node(line: Line, word: Str, nodes: Set<NodeName>) -> NodeName {
  if not nodes.has(word) { fail line.mistake("`{word}` isn't listed in a `nodes` line") }
  word
}

pub fn read_signatures(blocks: [Block], nodes: Set<NodeName>) -> Signatures {
  var signatures: Signatures = Map()
  for block in blocks {
    line = block.head
    words = line.words
    on = words.find("on") else fail line.mistake(work_usage)
    if on < 2 or on == words.size - 1 { fail line.mistake(work_usage) }

    name = line.name(words[1])
    if signatures.has(name) { fail line.mistake("the work `{name}` is already defined") }
    signatures[name] = Signature {
      parameters: read_parameters(line, words[2..on]),
      hosts: words[on + 1..].map(word => read_node(line, word, nodes)),
    }
  }

  signatures
}

const work_usage = "expected `work NAME $PARAMETER... on NODE...`"

fn read_parameters(line: Line, words: [Str]) -> List<Text> {
  var parameters = List<Text>()
  for word in words {
    if not word.starts_with("$") { fail line.mistake(work_usage) }
    if word == "$now" or parameters.has(word) { fail line.mistake("`{word}` is already defined") }
    parameters.push(word)
  }

  parameters
}

pub fn check_call(line: Line, work: Str, argument_count: Int, signatures: Signatures) {
  signature = signatures.get(work) else fail line.mistake("there's no work named `{work}`")
  expected = signature.parameters.size
  if argument_count != expected {
    fail line.mistake("`{work}` takes {expected.with_noun("argument", "arguments")}")
  }
}

// The signatures are those that were read from these blocks, so they're in the same order.
pub fn read_catalog(blocks: [Block], signatures: Signatures) -> Catalog {
  var catalog: Catalog = Map()
  for index, block in blocks {
    signature = signatures.value_at(index)
    steps = block.steps.map(line => read_step(line, signature, signatures))
    catalog[signatures.key_at(index)] = Work { hosts: signature.hosts, steps }
  }

  if find_recursion(catalog) is some(index) {
    fail blocks[index].head.mistake(
      "`{catalog.key_at(index)}` leads back to itself, and would never end"
    )
  }

  catalog
}

fn read_step(line: Line, caller: Signature, signatures: Signatures) -> Step {
  match line.words {
    ["compute", duration] => :compute(line.duration(duration))
    ["wait"] => :wait
    ["call" | "try", _, ..] => :call(read_invocation(line, caller, signatures))
    ["try"] => fail line.mistake("expected `try WORK ARGUMENT... [within TIME]`")
    else =>
      fail line.mistake("expected `compute TIME`, `call WORK ARGUMENT... [within TIME]` or `wait`")
  }
}

fn read_invocation(line: Line, caller: Signature, signatures: Signatures) -> Invocation {
  work = line.words[1]
  (words, timeout) = split_timeout(line, line.words[2..])
  check_call(line, work, words.size, signatures)
  arguments = words.map(word => read_argument(line, word, caller))
  Invocation { work, arguments, timeout, is_tried: line.words[0] == "try" }
}

// Separates a final `within TIME` from the words before it.
pub fn split_timeout(line: Line, words: [Str]) -> ([Str], Duration?) {
  ["within", timeout] = words.last_items(2) else return (words, none)
  (words[..words.size - 2], line.duration(timeout))
}

fn read_argument(line: Line, word: Str, caller: Signature) -> Argument {
  if word == "$now" { return :now }
  if not word.starts_with("$") { return :literal(line.name(word)) }
  :parameter(
    caller.parameters.find(word) else fail line.mistake("`{word}` isn't a parameter of this work")
  )
}

fn find_recursion(catalog: Catalog) -> Int? {
  _ = tree_depth(catalog) catch cycle { return Int(cycle.nodes[0]) }
  none
}
