// A simulated machine, on which a test that says `with main` runs the real main and Rust code.
import system { FakeDisk, FakeEnv, FakeLog, FakeStdout }

pub const cold_block: [u8] = embed "../examples/cold_block.json"

fn starting_disk() -> FakeDisk {
  var disk = FakeDisk.new()
  disk.files["function"] = cold_block
  disk.files["table"] = "earlier".bytes
  disk
}

with Env = FakeEnv.new(),
  Fs, Disk, FileInfo, FileControl = starting_disk(),
  Log = FakeLog.new(),
  Stdout, Console = FakeStdout.new()

pub fn run_with(arguments: Str) -> u8 {
  Env.arguments = arguments.words().map(word => "{word}")
  main()
}

// Each list holds the function's blocks or its regions, as JSON.
pub fn run_on(arguments: Str, blocks: [Str], regions: [Str], order: Str) -> u8 {
  Fs.files["function"] = concat([
    `{"blocks": [`,
    blocks.join(","),
    `], "regions": [`,
    regions.join(","),
    `], "order": `,
    order,
    "}",
  ])
  run_with(arguments)
}

pub fn saved(name: Str) -> List<u8> { Fs.files.get(name) else panic("{name} is gone") }

pub fn cold_block_entries() -> List<Entry> { writer.write(input.parse(cold_block).code).entries }
