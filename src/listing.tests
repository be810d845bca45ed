// Whole runs of main, for the form of what it prints.
import ./main { run_with, saved }

with main

test "--layout lists the blocks first, and changes neither the entries nor the saved table" {
  expect run_with("function -o plain") == 0
  entries = replace(edit Stdout.out, [])
  expect run_with("function --layout -o table") == 0 and saved("table") == saved("plain")
  blocks = """
    block "entry" 0..4
    block "rest" 4..9
    block "outer_catch" 9..11
    block "inner_catch" 11..13
    block "rare" 13..16

    """
  expect Stdout.out == concat([blocks, entries])
}

test "the layout has empty blocks too, and no name can break its line" {
  name = `"a \"b\"\\\n\u0001é"`
  blocks = `[{"name": "", "size": 2}, {"name": NAME, "size": 0}]`
  source = `{"blocks": ` + blocks + `, "regions": [], "order": ["", NAME]}`
  Fs.files["function"] = source.replace("NAME", name).bytes
  expect run_with("function --layout") == 0
  expect Stdout.out == "block \"\" 0..2\nblock {name} 2..2\n"
}
