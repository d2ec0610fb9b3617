import ./line { split_lines }

// Each text is one block.
fn catalog_of(texts: [Str]) -> Catalog {
  blocks = texts.map(text => {
    lines = split_lines(text)
    Block { head: lines[0], steps: copy lines[1..] }
  })

  nodes: List<NodeName> = ["a", "b"]
  read_catalog(blocks, read_signatures(blocks, Set.of(nodes)))
}

fn mistake_in(texts: [Str]) -> Text {
  _ = catalog_of(texts) catch mistake { return mistake.message }
  "no mistake"
}

test "a block has each kind of step, and may call work that's defined later" {
  catalog = catalog_of([
    "work f $x $y on b a\ncompute 5ms\ncall g $y eu $now within 1s\nwait",
    "work g $p $q $r on a",
  ])

  call = Invocation { work: "g", arguments: [:parameter(1), :literal("eu"), :now], timeout: 1s }
  expect catalog["f"] == Work { hosts: ["b", "a"], steps: [:compute(5ms), :call(call), :wait] }
}

test "mistakes in a block are explained" {
  expect mistake_in([each("work f", "work on a", "work f on", "work f x on a")]) == work_usage
  expect mistake_in(["work f on c"]) == "`c` isn't listed in a `nodes` line"
  expect mistake_in(["work f on a", "work f on b"]) == "the work `f` is already defined"
  expect mistake_in(["work f $x $x on a"]) == "`$x` is already defined"
  expect mistake_in(["work f on a\ncall g"]) == "there's no work named `g`"
  expect mistake_in(["work f on a\ncall g", "work g $x on a"]) == "`g` takes 1 argument"
  expect mistake_in(["work f on a\ncall g $x", "work g $x on a"])
    == "`$x` isn't a parameter of this work"
  expect mistake_in(["work f on a\ncall g", "work g on a\ncall f"])
    == "`f` leads back to itself, and would never end"
}

test "`try` is read and checked like `call`" {
  catalog = catalog_of(["work f $x on a\ntry g $x within 1s", "work g $p on a"])
  tried = Invocation { work: "g", arguments: [:parameter(0)], timeout: 1s, is_tried: true }
  expect catalog["f"].steps == [:call(tried)]

  rest = each("h", "g", "g $x", "g a within soon", "f", "f within 0ms")
  mistake = mistake_in(["work f on a\ntry {rest}", "work g $x on a"])
  expect mistake != "no mistake"
  expect mistake == mistake_in(["work f on a\ncall {rest}", "work g $x on a"])
  expect mistake_in(["work f on a\ntry"]) == "expected `try WORK ARGUMENT... [within TIME]`"
}
