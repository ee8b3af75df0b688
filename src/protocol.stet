// Turns one datagram into its reply. README.md describes the requests.
import ./counter { Counter, Hertz, Width }
import ./registry { Refusal, Registry }

pub const max_request_size = 512

const max_name_size = 32
const name_characters = ascii_set_where(c => c.is_letter() or c.is_digit() or c is '_' | '-' | '.')

// A request's id, or a clock's name.
fn is_name(word: Str) -> Bool {
  1 <= word.size <= max_name_size and word.bytes.all(c => name_characters.has(c))
}

type Verb = clock

type Request = declare(name: Str, counter: Counter)

fn parse(verb: Verb, arguments: [Str]) -> Request? {
  match verb {
    :clock => {
      [name, hertz, bits] = arguments else return none
      if not is_name(name) { return none }
      counter = Counter {
        hertz: try Hertz.of(try hertz.parse_digits(10)),
        bits: try Width.of(try bits.parse_digits(10)),
      }

      :declare(name, counter)
    }
  }
}

fn run(edit registry: Registry, request: Request) -> Text fails Refusal {
  match request {
    :declare(name, counter) => {
      registry.declare(name, counter)
      "ok"
    }
  }
}

// Returns none for a datagram that doesn't begin with an id and a verb. No reply has a verb there,
// so a forged sender can't make two servers answer each other forever.
pub fn answer(edit registry: Registry, datagram: [u8]) -> Text? {
  words = (try datagram.utf8()).words().list()
  [id, verb_name, ..] = words[..] else return none
  verb = try Verb.from_name(verb_name)
  if not is_name(id) { return none }

  request = parse(verb, words[2..]) else return "{id} error bad_request\n"
  outcome = run(edit registry, request) catch refusal { "error {refusal.name}" }
  "{id} {outcome}\n"
}
