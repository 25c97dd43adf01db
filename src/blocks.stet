// The addresses that are to be kept out of the outputs.
import ./address { Identity }
import ./patterns { Pattern, Patterns }

// A domain is the host that's written after "*.".
pub type Block = address(Pattern) | domain(Text)

pub spec fn Block.matches(self, site: Identity) -> Bool {
  match self {
    :address(pattern) => pattern.matches(site)
    :domain(domain) => is_in_domain(site.host.bytes, domain)
      or (site.host.has('.') and domain.bytes == "www.".bytes + site.host.bytes)
  }
}

spec fn is_in_domain(host: [u8], domain: [u8]) -> Bool {
  start = host.size - domain.size
  start >= 0 and host[start..] == domain and (start == 0 or host[start - 1] == '.')
}

pub type Blocks {
  addresses: Patterns,
  domains: Set<Text> = Set(),
  // Only endings of these sizes are looked up, or a long host would cost the square of its length.
  is_domain_size: List<Bool> = [],
}
  claim every domain in @domains { @is_domain_size.get(domain.size) == true }

pub fn Blocks.new() -> Blocks {
  claim every block: Block { not result.has(block) }

  Blocks { addresses: Patterns.new() }
}

pub spec fn Blocks.has(self, block: Block) -> Bool {
  match block {
    :address(pattern) => @addresses.members.has(pattern)
    :domain(domain) => @domains.has(domain)
  }
}

pub fn Blocks.add(edit self, block: Block) {
  claim every each: Block { @has(each) == ((old self).has(each) or each == block) }

  match block {
    :address(pattern) => @addresses.add(pattern)
    :domain(domain) => {
      @is_domain_size.grow_to(domain.size + 1, false)
      @is_domain_size[domain.size] = true
      @domains.add(domain)
    }
  }
}

pub fn Blocks.cover(self, site: Identity) -> Bool {
  claim result == any block: Block { @has(block) and block.matches(site) }

  @addresses.best_match(site) is not none
    or @cover_host(site.host)
    or (site.host.has('.') and @domains.has("www.{site.host}"))  // That's the same site.
}

fn Blocks.cover_host(self, host: Str) -> Bool {
  claim result == any domain in @domains { is_in_domain(host, domain) }

  for start in 0..host.size + 1 {
    if (start == 0 or host[start - 1] == '.')
        and @is_domain_size.get(host.size - start) == true
        and @domains.has(host[start..]) {
      return true
    }
  }

  false
}
