// Turns one datagram into its reply. README.md describes the requests.
import ./counter { Counter, Hertz, Width }
import ./registry { Refusal, Registry }

pub const max_request_size = 512

const max_name_size = 32
const name_characters = ascii_set_where(c => c.is_letter() or c.is_digit() or c is '_' | '-' | '.')

// A request's id, or a clock's name.
fn is_name(word: Str) -> Bool {
  1 <= word.size <= max_name_size and word.bytes.all(c => name_characters.has(c))
}

type Verb = clock | translate

type Request =
  | declare(name: Str, counter: Counter)
  | translate(from: Str, tick: u64, wraps: Int?, to: Str)

fn parse_counter(hertz: Str, bits: Str) -> Counter? {
  Counter(try Hertz.of(try hertz.parse_digits(10)), try Width.of(try bits.parse_digits(10)))
}

fn parse_wraps(word: Str) -> Int? { (try word.strip_prefix("wraps=")).to_int() }

fn parse(verb: Verb, arguments: [Str]) -> Request? {
  match (verb, arguments) {
    (:clock, [name, hertz, bits]) if is_name(name) => :declare(name, try parse_counter(hertz, bits))
    (:translate, [from, tick, to]) => :translate(from, try tick.to_u64(), none, to)
    (:translate, [from, tick, to, wraps]) =>
      :translate(from, try tick.to_u64(), try parse_wraps(wraps), to)
    else => none
  }
}

fn run(edit registry: Registry, request: Request) -> Text fails Refusal {
  match request {
    :declare(name, counter) => {
      registry.declare(name, counter)
      "ok"
    }
    :translate(from, tick, wraps, to) => {
      found = registry.translate(from, tick, wraps, to)
      "ok tick={found.tick} wraps={found.wraps} error={found.error}"
    }
  }
}

// Returns none for a datagram that doesn't begin with an id and a verb. No reply has a verb there,
// so a forged sender can't make two servers answer each other forever.
pub fn answer(edit registry: Registry, datagram: [u8]) -> Text? {
  words = (try datagram.utf8()).words().list()
  [id, verb_name, ..] = words[..] else return none
  verb = try Verb.from_name(verb_name)
  if not is_name(id) { return none }

  request = parse(verb, words[2..]) else return "{id} error bad_request\n"
  outcome = run(edit registry, request) catch refusal { "error {refusal.name}" }
  "{id} {outcome}\n"
}
