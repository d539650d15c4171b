// The owner's rules for which likely numbers aren't cards.
import sha256

const longest_prefix = 8
const longest_name = 32
const card_lengths: List<Int> = [13, 14, 15, 16, 17, 18, 19]

// What may come between a field's name and its value.
const joiners: List<Text> = ["=", `="`, ": ", `":`, `": `, `":"`, `": "`]

// No rule looks further back from a number than a joiner, a name and the byte before that.
pub const context_size = 4 + longest_name + 1

// The range is of a card's first eight digits, so a prefix of 4 is 40000000 to 49999999.
data Issuer { low: Int, high: Int, lengths: List<Int> }

type Name = List<u8> where 1 <= it.size <= longest_name

pub type Policy { issuers: List<Issuer> = [], fields: List<Name> = [], fractions: Bool = false }

pub fn no_rules() -> Policy {
  claim every before: List<u8> {
    every written: List<u8> { not is_spared(result, before, written) }
  }

  Policy {}
}

fn is_name_byte(byte: u8) -> Bool { byte is 'a'..='z' | 'A'..='Z' | '0'..='9' | '_' | '-' | '.' }

// Fills a prefix up to eight digits.
fn parse_prefix(word: [u8], filler: Str) -> Int? {
  if not (1 <= word.size <= longest_prefix) { return none }
  concat([word, filler.repeat(longest_prefix - word.size)]).parse_digits(10)
}

fn parse_issuer(range: [u8], length_words: [[u8]]) -> Issuer? {
  (first, after_dash) = range.cut('-')
  last = after_dash else first
  (low, high) = (try parse_prefix(first, "0"), try parse_prefix(last, "9"))
  if first.size != last.size or low > high { return none }

  var lengths = List<Int>()
  for word in length_words {
    lengths.push_unique(try card_lengths.first_where(length => "{length}".bytes == word))
  }

  Issuer { low, high, lengths: if lengths.is_empty() { card_lengths } else { lengths } }
}

// Returns false if the words aren't a rule.
fn Policy.add_rule(edit self, keyword: [u8], words: [[u8]]) -> Bool {
  match (keyword.utf8(), words) {
    (some("issuer"), [range, ..]) =>
      @issuers.push(parse_issuer(range, words[1..]) else return false)
    (some("field"), [name]) if name.all(is_name_byte) => {
      @fields.push(Name.of(copy name) else return false)
    }
    (some("fractions"), []) => @fractions = true
    else => return false
  }

  true
}

pub data BadLine { number: Int }

// It takes bytes, so that a comment can be in any encoding.
pub fn parse(file: [u8]) -> Policy {
  var policy = no_rules()
  for at, line in (file.strip_prefix("\u{feff}") else file).split('\n').list() {
    words = line.words().list()
    if words.is_empty() or words[0].starts_with("#") { continue }
    if not policy.add_rule(words[0], words[1..]) { fail BadLine { number: at + 1 } }
  }

  policy
}

// What the journal keeps of a policy. The rules themselves can have a card's first digits in them.
pub type Fingerprint = [u8; 32]

// It doesn't depend on how the rules were written, and is none if there aren't any.
pub fn Policy.fingerprint(self) -> Fingerprint? {
  var rules = @fields.map(name => "field {name.utf8_lossy()}")
  for issuer in @issuers {
    for length in issuer.lengths { rules.push("issuer {issuer.low}-{issuer.high} {length}") }
  }

  if @fractions { rules.push("fractions") }
  if rules.is_empty() { return none }
  rules.sort()
  rules.dedup()
  sha256.sha256(rules.join("\n"))
}

// A number's digits, without its separators.
fn own_digits(written: [u8]) -> List<u8> { written.replace("%20", "").filter(u8.is_digit) }

fn Policy.has_issuer_of(self, written: [u8]) -> Bool {
  digits = own_digits(written)
  prefix = digits.first_items(longest_prefix).parse_digits(10) else return false
  @issuers.any(issuer => issuer.low <= prefix <= issuer.high and issuer.lengths.has(digits.size))
}

fn ends_with_name(text: [u8], name: [u8]) -> Bool {
  rest = text.strip_suffix(name) else return false
  rest.is_empty() or not is_name_byte(rest[rest.size - 1])
}

fn Policy.ends_with_field(self, text: [u8]) -> Bool {
  claim result == follows_field(self, text)

  joiners.any(joiner => {
    text.strip_suffix(joiner) is some(rest) and @fields.any(name => ends_with_name(rest, name))
  })
}

fn is_fraction(before: [u8], written: [u8]) -> Bool {
  before is [.., '0'..='9', '.'] and written.all(u8.is_digit)
}

// The text ends with this name and joiner, and no byte of a name comes right before them.
spec fn has_label(text: [u8], name: [u8], joiner: [u8]) -> Bool {
  start = text.size - joiner.size - name.size
  start >= 0
    and text[start..start + name.size] == name
    and text[start + name.size..] == joiner
    and (start == 0 or not is_name_byte(text[start - 1]))
}

spec fn follows_field(policy: Policy, before: [u8]) -> Bool {
  any joiner in joiners {
    any name in policy.fields { has_label(before, name, joiner) }
  }
}

// `before` is all the text up to the number.
pub spec fn is_spared(policy: Policy, before: [u8], written: [u8]) -> Bool {
  follows_field(policy, before)
    or (policy.fractions
      and before.size >= 2
      and before[before.size - 2].is_digit()
      and before[before.size - 1] == '.'
      and every byte in written { byte.is_digit() })
    or (not policy.issuers.is_empty() and not policy.has_issuer_of(written))
}

pub spec fn is_context_of(text: [u8], context: [u8]) -> Bool {
  context == text[max(text.size - context_size, 0)..]
}

pub proof fn context_is_enough(policy: Policy, text: [u8], context: [u8], written: [u8]) {
  require is_context_of(text, context)
  claim is_spared(policy, context, written) == is_spared(policy, text, written)
}

// Returns all that a rule can need of two texts, one of which follows the other.
pub fn context(earlier: [u8], later: [u8]) -> List<u8> {
  claim is_context_of(earlier + later, result)

  near = later.last_items(context_size)
  concat([earlier.last_items(context_size - near.size), near])
}

// `before` is the text up to the number, of which the last `context_size` bytes are enough.
pub fn Policy.spares(self, before: [u8], written: [u8]) -> Bool {
  claim result == is_spared(self, before, written)

  @ends_with_field(before)
    or (@fractions and is_fraction(before, written))
    or (not @issuers.is_empty() and not @has_issuer_of(written))
}
