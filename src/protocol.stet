// Turns one datagram into its reply. README.md describes the requests.
import ./counter { Counter, Hertz, Width }
import ./device_clock { Verdict }
import ./registry { Receipt, Refusal, Registry, Stamp }
import ./translation { Translation, translate }
import ./units { Nanos }

pub const max_request_size = 512

const max_name_size = 32
const name_characters = ascii_set_where(c => c.is_letter() or c.is_digit() or c is '_' | '-' | '.')

// A request's id, or a clock's name.
fn is_name(word: Str) -> Bool {
  1 <= word.size <= max_name_size and word.bytes.all(c => name_characters.has(c))
}

type Verb = clock | sample | trip | delay | translate | reset | forget

type Request =
  | declare(name: Str, counter: Counter)
  | sample(source: Stamp, target: Stamp)
  | trip(source: Stamp, sent: u64, received: Stamp)
  | delay(source: Str, target: Str, nanos: u64)
  | translate(stamp: Stamp, wraps: Int?, to: Str, needs_bound: Bool)
  | reset(name: Str)
  | forget(name: Str)

fn parse_counter(hertz: Str, bits: Str) -> Counter? {
  Counter(try Hertz.of(try hertz.parse_digits(10)), try Width.of(try bits.parse_digits(10)))
}

fn parse_stamp(clock: Str, tick: Str) -> Stamp? { Stamp { clock, tick: try tick.to_u64() } }

fn parse_wraps(word: Str) -> Int? { (try word.strip_prefix("wraps=")).to_int() }

fn parse_translate(stamp: Stamp, to: Str, options: [Str]) -> Request? {
  match options {
    [] => :translate(stamp, none, to, false)
    ["bounded"] => :translate(stamp, none, to, true)
    [wraps] => :translate(stamp, try parse_wraps(wraps), to, false)
    [wraps, "bounded"] => :translate(stamp, try parse_wraps(wraps), to, true)
    else => none
  }
}

fn parse(verb: Verb, arguments: [Str]) -> Request? {
  match (verb, arguments) {
    (:clock, [name, hertz, bits]) if is_name(name) => :declare(name, try parse_counter(hertz, bits))
    (:sample, [source, source_tick, target, target_tick]) =>
      :sample(try parse_stamp(source, source_tick), try parse_stamp(target, target_tick))
    (:trip, [source, tick, target, sent, received]) =>
      :trip(try parse_stamp(source, tick), try sent.to_u64(), try parse_stamp(target, received))
    (:delay, [source, target, nanos]) => :delay(source, target, try nanos.to_u64())
    (:translate, [from, tick, to, ..]) =>
      parse_translate(try parse_stamp(from, tick), to, arguments[3..])
    (:reset, [name]) => :reset(name)
    (:forget, [name]) => :forget(name)
    else => none
  }
}

table verdict_word(verdict: Verdict) -> Str {
  :steady(_) => "steady"
  :reset(_)  => "reset"
  :suspect   => "suspect"
  :ignored   => "ignored"
}

fn receipt_text(receipt: Receipt) -> Text {
  fate = if receipt.outcome is some(outcome) { outcome.name } else { "dropped" }
  "ok sample={fate} source={verdict_word(receipt.source)} target={verdict_word(receipt.target)}"
}

fn translation_text(found: Translation) -> Text {
  wraps = if found.wraps is some(count) { "{count}" } else { "unknown" }
  "ok tick={found.tick} wraps={wraps} error={found.error} hops={found.hops} model={found.model.hex(16)}"
}

fn run(edit registry: Registry, request: Request, now: Nanos) -> Text fails Refusal {
  match request {
    :declare(name, counter) => {
      registry.declare(name, counter)
      "ok"
    }
    :sample(source, target) => receipt_text(registry.submit(source, target, now))
    :trip(source, sent, received) => receipt_text(registry.submit(source, received, now, sent))
    :delay(source, target, nanos) => {
      registry.state_delay(source, target, nanos)
      "ok"
    }
    :translate(stamp, wraps, to, needs_bound) =>
      translation_text(translate(registry, stamp, wraps, to, now, needs_bound))
    :reset(name) => {
      registry.announce_reset(name, now)
      "ok"
    }
    :forget(name) => {
      registry.forget(name)
      "ok"
    }
  }
}

// Returns none for a datagram that doesn't begin with an id and a verb. No reply has a verb there,
// so a forged sender can't make two servers answer each other forever.
pub fn answer(edit registry: Registry, datagram: [u8], now: Nanos) -> Text? {
  // No datagram stops the server, or keeps it busy forever.
  claim never panics except [device_clock.next_epoch]
  claim terminates

  if datagram.size > max_request_size { return none }
  words = (try datagram.utf8()).words().list()
  [id, verb_name, ..] = words[..] else return none
  verb = try Verb.from_name(verb_name)
  if not is_name(id) { return none }

  request = parse(verb, words[2..]) else return "{id} error bad_request\n"
  outcome = run(edit registry, request, now) catch refusal { "error {refusal.name}" }
  "{id} {outcome}\n"
}
