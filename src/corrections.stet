// Reads the list of corrections.
import ./address { Address }
import ./blocks { Block, Blocks }
import ./patterns { Pattern }
import ./problem { Problem }
import ./rows

const not_in_hosts = ascii_set(`#/:?@\`)

pub data Corrections { blocks: Blocks }

type Correction = block(Block)

data Line { number: Int, correction: Correction }
data Mistake { message: Text }

pub fn empty() -> Corrections { Corrections { blocks: Blocks.new() } }

// Each row is block | ADDRESS.
pub fn read(file: Str, bytes: [u8]) -> Corrections {
  lines = rows.read(bytes).map(row => {
    correction = parse(row.fields) catch mistake {
      fail Problem { file, line: row.line, message: mistake.message }
    }

    Line { number: row.line, correction }
  })

  Corrections { blocks: blocks_in(lines) }
}

fn blocks_in(lines: [Line]) -> Blocks {
  claim every block: Block {
    result.has(block) == lines.any(line => line.correction == :block(block))
  }

  var blocks = Blocks.new()
  for line in lines {
    :block(block) = line.correction
    blocks.add(block)
  }

  blocks
}

fn parse(fields: [Text]) -> Correction {
  match fields {
    ["block", written] => :block(parse_block(written))
    else => fail Mistake { message: "expected block | ADDRESS" }
  }
}

fn parse_block(written: Str) -> Block {
  host = written.strip_prefix("*.") else return :address(parse_pattern(written))
  :domain(parse_host(host) else fail Mistake { message: "\"{host}\" isn't a host" })
}

fn parse_host(written: Str) -> Text? {
  if written.find_in(not_in_hosts) is not none { return none }
  address.parse("http://{written}").host catch _ { return none }
}

fn parse_pattern(written: Str) -> Pattern {
  Pattern { site: parse_address(written).identity(), has_star: written.has('*') }
}

// Returns the address without its star.
fn parse_address(written: Str) -> Address {
  parsed = address.parse(written) catch refusal {
    fail Mistake { message: refusal.message(written) }
  }

  if not written.has('*') { return parsed }
  if written.count("*") > 1 or not parsed.path.ends_with("/*") {
    fail Mistake { message: "a * can only end a path, as /*, or start a blocked host, as *." }
  }

  if parsed.query is not none { fail Mistake { message: "a query can't follow /*" } }
  address.resolve(parsed, "./") catch _ { panic("a good address is still good without its star") }
}
