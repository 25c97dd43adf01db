// Spells host names such as münchen.de in ASCII, with the Punycode of RFC 3492.
import unicode

const max_label_size = 63  // This is the limit of DNS.
const digits = "abcdefghijklmnopqrstuvwxyz0123456789"

// These are the parameters of RFC 3492, section 5.
const base = 36
const min_threshold = 1
const max_threshold = 26
const skew = 38
const damp = 700
const initial_bias = 72
const first_code = 128

// Returns none if a label is empty, holds stray punctuation, or has to be encoded and is too long
// for DNS.
pub fn host_to_ascii(host: Str) -> Text? {
  if host.starts_with("[") { return host }  // This is an IPv6 address, and has no labels.

  visible = Text.from_chars(host.chars.filter(c => not is_ignored(c)))
  normal = unicode.nfkc(unicode.lower_simple(visible)).replace("。", ".")
  var labels = List<Text>()
  for label in normal.trim_suffix(".").split('.') {
    if label.is_empty() or not label.chars.all(c => can_be_in_label(c)) { return none }
    if label.is_ascii() {
      labels.push(label)
    } else {
      if label.char_count() > max_label_size { return none }
      labels.push("xn--{encode(label.char_list())}")
    }
  }

  labels.join(".")
}

// The two joiners are invisible too, but they're part of some scripts' spelling.
fn is_ignored(c: Char) -> Bool {
  unicode.is_default_ignorable(c) and c is not '\u{200c}' | '\u{200d}'
}

fn can_be_in_label(c: Char) -> Bool {
  if Int(c) < first_code { return c is 'a'..='z' | 'A'..='Z' | '0'..='9' | '-' | '_' }
  unicode.category(c) is not :open_punctuation | :close_punctuation | :initial_punctuation
    | :final_punctuation
}

fn encode(label: [Char]) -> Text {
  var encoded = Text.from_chars(label.filter(c => Int(c) < first_code))
  ascii_count = encoded.size
  if ascii_count > 0 { encoded.push('-') }

  codes = label.map(c => Int(c))
  var code = first_code, delta = 0, bias = initial_bias, done = ascii_count
  while codes.filter(other => other >= code).min() is some(next) {
    delta += (next - code) * (done + 1)
    for other in codes {
      if other < next { delta += 1 }
      if other == next {
        add_number(edit encoded, delta, bias)
        bias = next_bias(delta, done + 1, done == ascii_count)
        delta = 0
        done += 1
      }
    }

    delta += 1
    code = next + 1
  }

  encoded
}

fn add_number(edit encoded: Text, number: Int, bias: Int) {
  var left = number, position = base
  loop {
    threshold = (position - bias).clamp(min_threshold, max_threshold)
    if left < threshold { break }
    encoded.push(digits[threshold + (left - threshold) % (base - threshold)])
    left = (left - threshold) / (base - threshold)
    position += base
  }

  encoded.push(digits[left])
}

fn next_bias(delta: Int, count: Int, is_first: Bool) -> Int {
  var scaled = delta / (if is_first { damp } else { 2 }), bias = 0
  scaled += scaled / count
  while scaled > (base - min_threshold) * max_threshold / 2 {
    scaled /= base - min_threshold
    bias += base
  }

  bias + (base - min_threshold + 1) * scaled / (scaled + skew)
}

test host_to_ascii {
  "Example.com"           => "example.com"
  "MÜNCHEN.de"            => "xn--mnchen-3ya.de"
  "mu\u{308}nchen.de"     => "xn--mnchen-3ya.de"
  "пример.рф"             => "xn--e1afmkfd.xn--p1ai"
  "他们为什么不说中文.cn" => "xn--ihqwcrb4cv8a8dqg056pqjye.cn"
  "i❤.ws"                 => "xn--i-7iq.ws"
}

expect host_to_ascii("é".repeat(64)) is none
expect host_to_ascii("a.example\u{ff0f}b.example") is none
