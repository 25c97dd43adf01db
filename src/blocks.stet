// The addresses that are to be kept out of the outputs.
import ./address { Identity }
import ./patterns { Pattern, Patterns }

// A domain is the host that's written after "*.".
pub type Block = address(Pattern) | domain(Text)

pub spec fn Block.matches(self, site: Identity) -> Bool {
  match self {
    :address(pattern) => pattern.matches(site)
    :domain(domain) => is_in_domain(site.host.bytes, domain)
      or (site.host.has('.') and domain.bytes == "www.".bytes + site.host.bytes)
  }
}

spec fn is_in_domain(host: [u8], domain: [u8]) -> Bool {
  start = host.size - domain.size
  start >= 0 and host[start..] == domain and (start == 0 or host[start - 1] == '.')
}

pub type Blocks {
  addresses: Patterns,
  domains: Set<Text> = Set(),
  // Only endings of these sizes are looked up, or a long host would cost the square of its length.
  is_domain_size: List<Bool> = [],
}
  claim every domain in @domains { @is_domain_size.get(domain.size) == true }

pub fn Blocks.new() -> Blocks {
  claim every block: Block { not result.has(block) }

  Blocks { addresses: Patterns.new() }
}

pub spec fn Blocks.has(self, block: Block) -> Bool {
  match block {
    :address(pattern) => @addresses.members.has(pattern)
    :domain(domain) => @domains.has(domain)
  }
}

pub fn Blocks.add(edit self, block: Block) {
  claim every each: Block { @has(each) == ((old self).has(each) or each == block) }

  match block {
    :address(pattern) => @addresses.add(pattern)
    :domain(domain) => {
      @is_domain_size.grow_to(domain.size + 1, false)
      @is_domain_size[domain.size] = true
      @domains.add(domain)
    }
  }
}

pub fn Blocks.cover(self, site: Identity) -> Bool {
  claim result == any block: Block { @has(block) and block.matches(site) }

  @first_match(site) is not none
}

fn Blocks.first_match(self, site: Identity) -> Block? {
  claim if result is some(block) { @has(block) and block.matches(site) }
  claim every block: Block {
    if @has(block) and block.matches(site) { result is not none }
  }

  if @addresses.best_match(site) is some(pattern) { return :address(pattern) }
  if @domain_of(site.host) is some(domain) { return :domain(domain) }

  with_www: Text = "www.{site.host}"  // This is the same site, unless the host is a single name.
  if site.host.has('.') and @domains.has(with_www) { :domain(with_www) } else { none }
}

fn Blocks.domain_of(self, host: Str) -> Text? {
  claim if result is some(domain) { @domains.has(domain) and is_in_domain(host, domain) }
  claim every domain in @domains {
    if is_in_domain(host, domain) { result is not none }
  }

  for start in 0..host.size + 1 {
    if (start == 0 or host[start - 1] == '.')
        and @is_domain_size.get(host.size - start) == true
        and @domains.has(host[start..]) {
      return host[start..]
    }
  }

  none
}
