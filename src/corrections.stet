// Reads the list of corrections.
import ./address { Address, Identity }
import ./blocks { Block, Blocks }
import ./moves { Moves, equal_moves_agree }
import ./patterns { Pattern }
import ./problem { Problem }
import ./rows { Mistake }

const not_in_hosts = ascii_set(`#/:?@\`)

pub data Corrections { moves: Moves, blocks: Blocks }

type Correction = move(Pattern, Address) | block(Block)

data Line { number: Int, correction: Correction }

pub fn empty() -> Corrections { Corrections { moves: Moves.new(), blocks: Blocks.new() } }

// Each row is move | OLD | NEW, or block | ADDRESS.
pub fn read(file: Str, bytes: [u8]) -> Corrections {
  var lines = List<Line>()
  rows.for_each(file, bytes, row => {
    lines.push(Line { number: row.line, correction: parse(row.fields) })
  })

  Corrections { moves: moves_in(file, lines), blocks: blocks_in(lines) }
}

fn moves_in(file: Str, lines: [Line]) -> Moves {
  claim if succeeds {
    every origin: Pattern {
      every destination: Address {
        (result.destinations.get(origin) == destination)
          == lines.any(line => line.correction == :move(origin, destination))
      }
    }
  }

  // No OLD matches a NEW.
  claim if succeeds {
    every line in lines {
      if line.correction is :move(_, destination) {
        result.origin_for(destination.identity()) is none
      }
    }
  }

  var moves = Moves.new(), line_numbers = Map<Pattern, Int>()
  for line in lines {
    :move(origin, destination) = line.correction else continue
    if moves.destinations.has(origin) {
      message = "this address is already moved on line {line_numbers[origin]}"
      fail Problem { file, line: line.number, message }
    }

    moves.add(origin, destination)
    line_numbers[origin] = line.number
  }

  for line in lines {
    :move(_, destination) = line.correction else continue
    if moves.origin_for(destination.identity()) is some(next) {
      message = "line {line_numbers[next]} would move this new address again, but moves don't chain"
      fail Problem { file, line: line.number, message }
    }
  }

  moves
}

fn blocks_in(lines: [Line]) -> Blocks {
  claim every block: Block {
    result.has(block) == lines.any(line => line.correction == :block(block))
  }

  var blocks = Blocks.new()
  for line in lines {
    if line.correction is :block(block) { blocks.add(block) }
  }

  blocks
}

// In any order, the same lines block the same addresses, and choose the same move for each.
pub proof fn order_is_ignored(file: Str, lines: [Line], reordered: [Line], site: Identity) {
  require is_permutation(lines, reordered)
  claim blocks_in(lines).cover(site) == blocks_in(reordered).cover(site)
  claim if moves_in(file, lines) succeeds and moves_in(file, reordered) succeeds {
    moves_in(file, lines).agree_with(moves_in(file, reordered), site)
  } by {
    equal_moves_agree(moves_in(file, lines), moves_in(file, reordered), site)
  }
}

fn parse(fields: [Text]) -> Correction {
  match fields {
    ["move", from, to] => parse_move(from, to)
    ["block", written] => :block(parse_block(written))
    else => fail Mistake { message: "expected move | OLD | NEW, or block | ADDRESS" }
  }
}

fn parse_move(from: Str, to: Str) -> Correction {
  (origin, destination) = (parse_pattern(from), parse_address(to))
  if origin.has_star != to.has('*') {
    fail Mistake { message: "a move needs /* on both sides, or on neither" }
  }

  :move(origin, destination)
}

fn parse_block(written: Str) -> Block {
  host = written.strip_prefix("*.") else return :address(parse_pattern(written))
  :domain(parse_host(host) else fail Mistake { message: "\"{host}\" isn't a host" })
}

fn parse_host(written: Str) -> Text? {
  if written.find_in(not_in_hosts) is not none { return none }
  address.parse("http://{written}").host catch _ { return none }
}

fn parse_pattern(written: Str) -> Pattern {
  Pattern { site: parse_address(written).identity(), has_star: written.has('*') }
}

// Returns the address without its star.
fn parse_address(written: Str) -> Address {
  parsed = address.parse(written) catch refusal {
    fail Mistake { message: refusal.message(written) }
  }

  if not written.has('*') { return parsed }
  if written.count("*") > 1 or not parsed.path.ends_with("/*") {
    fail Mistake { message: "a * can only end a path, as /*, or start a blocked host, as *." }
  }

  if parsed.query is not none { fail Mistake { message: "a query can't follow /*" } }
  address.resolve(parsed, "./") catch _ { panic("a good address is still good without its star") }
}
