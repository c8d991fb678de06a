// Simulated radios for the scenes. A radio is reached only over the links that lead to it, and the
// rules in NOTES.md are checked at every call. This shares no logic with the keeper.
import json { Json }
import random
import server/scenarios { FakeResponse, PeerRequest, Peers, peer_address }
import ./descriptions { Description, LinkEntry, link_entry }

pub data FakeRadio {
  mhz: Int,
  saved: Int,
  armed: (Text, MonotonicTime)? = none,
  used_changes: List<Text> = [],
  reverses_at: MonotonicTime? = none,  // in the keeper's latest change, unless that was confirmed
  confirmed: Text = "",
  answered_on: Int = 0,              // the channel of its latest status since either end was armed
  told_of_technician: Bool = false,  // in its latest status
  told_of_signal: Bool = false,      // in its latest status
  is_powered: Bool = true,
  hears_dbm: Int = signal_dbm,
  noise: Map<Int, Int> = Map(),  // at this end alone, in place of the link's
  ignores: List<Text> = [],      // the calls that never reach it
  misses_once: Text = "",
  scan_result: List<Int>? = none,  // what it reports in place of the link's noise
  scan_takes: Duration = 0s,
  scanning_until: MonotonicTime? = none,
  retuned_at: MonotonicTime? = none,  // by an order or a reversal
}

// A link is named after its far mast. Every channel is 20 MHz wide.
pub data FakeLink {
  near_mast: Text,
  near: FakeRadio,
  far: FakeRadio,
  frequencies: List<Int> = [5180, 5200, 5220, 5240, 5260],
  noise: Map<Int, Int> = Map(),
  hidden_noise: Map<Int, Int> = Map(),   // interference that a scan misses
  dropouts: Map<Int, Dropouts> = Map(),  // which a scan misses too
  loss_percent: Int = 0,                 // of the calls that cross it
  drops_in_scans: Bool = false,
  comes_back_after: Duration = 0s,  // once either end has changed channel
  busy_hours: List<Text> = [],      // in UTC
}

// From the near end's retuning on, the link is down and then up, in turn.
pub data Dropouts { down: Duration, up: Duration }

pub fn link_on(near_mast: Str, mhz: Int) -> FakeLink {
  FakeLink { near_mast, near: FakeRadio { mhz, saved: mhz }, far: FakeRadio { mhz, saved: mhz } }
}

const signal_dbm = -60
const quiet_dbm = -90

fn FakeLink.scanned(self, is_far: Bool, mhz: Int) -> Int {
  @end(is_far).noise.get(mhz) else @noise.get(mhz) else quiet_dbm
}

// What an end would report, if the link were up on this channel.
fn FakeLink.snr_at(self, is_far: Bool, mhz: Int) -> Int {
  @end(is_far).hears_dbm - (@hidden_noise.get(mhz) else @scanned(is_far, mhz))
}

// What the worse end would.
pub fn FakeLink.snr_on(self, mhz: Int) -> Int { min(@snr_at(false, mhz), @snr_at(true, mhz)) }

fn FakeLink.snr(self) -> Int? {
  if @drops_in_scans and (@near.is_scanning() or @far.is_scanning()) { return none }
  if @near.was_retuned_within(@comes_back_after) or @far.was_retuned_within(@comes_back_after) {
    return none
  }

  if @dropouts.get(@near.mhz) is some(Dropouts { down, up }) and @near.retuned_at is some(at) {
    if (Clock.monotonic() - at).ms() % (down + up).ms() < down.ms() { return none }
  }

  snr = @snr_on(@near.mhz)
  if @near.is_powered and @far.is_powered and @near.mhz == @far.mhz and snr > 0 {
    snr
  } else {
    none
  }
}

// `events` has a line for each thing that a radio was made to do, and `scans` a link for each scan.
pub shared type Field {
  pub links: Map<Text, FakeLink>,
  pub events: List<Text> = [],
  pub scans: List<Text> = [],
  pub scans_amid_changes: Int = 0,  // how often a scan and a change on one chain have overlapped
  pub most_changing_at_once: Int = 0,
  pub closed: List<(Int, Int)> = [],  // the ranges that no radio may be tuned into
  pub fails_at_once: Bool = false,    // a call that gets no answer doesn't wait for its time limit
  pub luck: random.Rng = random.new(1),
}

//     town ── hill ─┬─ market ── clinic
//                   └─ school
pub fn valley_links() -> Map<Text, FakeLink> {
  Map.of_pairs([
    ("hill", link_on("town", 5180)),
    ("market", link_on("hill", 5200)),
    ("school", link_on("hill", 5220)),
    ("clinic", link_on("market", 5180)),
  ])
}

pub fn valley() -> Field { Field { links: valley_links() } }

//     town ── trunk ── market ── clinic
pub fn chain() -> Map<Text, FakeLink> {
  Map.of_pairs([
    ("trunk", link_on("town", 5180)),
    ("market", link_on("trunk", 5200)),
    ("clinic", link_on("market", 5180)),
  ])
}

pub fn describe(links: Map<Text, FakeLink>, policy: Str) -> Description {
  entries = links.map((name, link) => LinkEntry {
    ..link_entry(name, link.near_mast, name, site: peer_address("air")),
    frequencies: link.frequencies,
    busy_hours: json.encode(link.busy_hours),
  })

  var description = Description { links: entries, policy }
  if links.any((_, link) => not link.busy_hours.is_empty()) { description.utc_offset = `"+00:00"` }
  description
}

pub Field is Peers {
  fn respond(edit self, request: PeerRequest) -> FakeResponse {
    [_, name, end, call] = request.route else return FakeResponse { status: 404 }
    @run_timers()
    is_far = end == "far"
    radio = copy @links[name].end(is_far)
    mast = if is_far { name } else { @links[name].near_mast }
    if not @reaches(mast) or not radio.is_powered or radio.ignores.has(call) { return @silence() }
    if @loses_call_to(mast) { return @silence() }

    if call == radio.misses_once {
      @links[name].end(is_far).misses_once = ""
      return @silence()
    }

    response = match call {
      "status" => @status(name, is_far)
      "scan" => @scan(name, is_far, request)
      "arm" => @arm(name, is_far, request)
      "tune" => @tune(name, is_far, request)
      "confirm" => @confirm(name, is_far, request)
      else => FakeResponse { status: 404 }
    }

    if call is "scan" | "arm" and @has_scan_amid_change() { @scans_amid_changes += 1 }
    is_order = call is "arm" | "tune" | "confirm"
    if is_order and response.status == 200 { @events.push("{name} {end} {call}") }

    // A scan is answered once the link is back.
    if call == "scan" or @reaches(mast) { response } else { @silence() }
  }
}

fn Field.silence(self) -> FakeResponse {
  FakeResponse { status: 0, delay_ms: if @fails_at_once { 0 } else { 10_000 } }
}

pub fn FakeLink.end(self, is_far: Bool) -> edit FakeRadio {
  if is_far { @far } else { @near }
}

fn Field.reaches(self, mast: Str) -> Bool {
  link = @links.get(mast) else return true
  link.snr() is not none and @reaches(link.near_mast)
}

fn Field.loses_call_to(edit self, mast: Str) -> Bool {
  link = @links.get(mast) else return false
  @luck.below(100) < link.loss_percent or @loses_call_to(link.near_mast)
}

fn FakeRadio.run_timer(edit self) {
  if @armed is some((_, due)) and Clock.monotonic() >= due {
    @armed = none
    @retune(@saved, due)
  }
}

fn FakeRadio.retune(edit self, mhz: Int, at: MonotonicTime) {
  if mhz != @mhz { @retuned_at = at }
  @mhz = mhz
}

fn FakeRadio.was_retuned_within(self, time: Duration) -> Bool {
  @retuned_at is some(at) and Clock.monotonic() - at < time
}

fn Field.run_timers(edit self) {
  for _, edit link in @links {
    link.near.run_timer()
    link.far.run_timer()
  }
}

// Interference leaves the link 5 dB on the channel that it's on.
pub fn Field.jam(edit self, name: Str) {
  edit link = @links[name]
  link.noise[link.near.mhz] = signal_dbm - 5
}

// Sets what each of the link's channels gives, in dB: 5180, 5200, 5220, 5240 and 5260.
pub fn Field.set_signals(edit self, name: Str, snrs: [Int; 5]) {
  for i, snr in snrs { @links[name].noise[5180 + 20 * i] = signal_dbm - snr }
}

// Each end takes this long to scan, and the link is down meanwhile.
pub fn Field.drop_in_scans(edit self, name: Str, time: Duration) {
  edit link = @links[name]
  link.drops_in_scans = true
  link.near.scan_takes = time
  link.far.scan_takes = time
}

// A technician arms one radio.
pub fn Field.arm_by_hand(edit self, name: Str, time: Duration, is_far: Bool = true) {
  @links[name].end(is_far).armed = ("by hand", Clock.monotonic() + time)
}

// The technician works from home, so the confirmation is lost if a link on the way is down.
pub fn Field.confirm_by_hand(edit self, name: Str, is_far: Bool = true) {
  @run_timers()
  if not @reaches(if is_far { name } else { @links[name].near_mast }) { return }
  edit radio = @links[name].end(is_far)
  radio.saved = radio.mhz
  radio.armed = none
}

data Band { mhz: Int, width: Int }
data StatusBody is Json { channel: Band, saved: Band, change: Text?, snr_db: Int? }

fn Field.status(edit self, name: Str, is_far: Bool) -> FakeResponse {
  snr_db = @links[name].snr().map(_ => @links[name].snr_at(is_far, @links[name].near.mhz))
  edit radio = @links[name].end(is_far)
  radio.answered_on = radio.mhz
  radio.told_of_technician = radio.is_armed_for("by hand")
  radio.told_of_signal = snr_db is not none
  body = StatusBody {
    channel: Band { mhz: radio.mhz, width: 20 },
    saved: Band { mhz: radio.saved, width: 20 },
    change: radio.armed.map(((change, _)) => change),
    snr_db,
  }

  FakeResponse { body: json.encode(body) }
}

fn Field.scan(edit self, name: Str, is_far: Bool, request: PeerRequest) -> FakeResponse {
  for other, link in @links {
    if other == name or @leads_to(name, other) {
      expect not link.near.told_of_technician and not link.far.told_of_technician  // Rule 7
    }
  }

  radio = copy @links[name].end(is_far)
  if radio.armed is not none { return refusal() }
  @links[name].end(is_far).scanning_until = Clock.monotonic() + radio.scan_takes
  @scans.push(name)
  noise = radio.scan_result else List.filled_by(
    request.int_at("channels.size"),
    i => @links[name].scanned(is_far, request.int_at("channels.{i}.mhz")),
  )
  FakeResponse {
    body: json.object().put("noise_dbm", noise).finish(),
    delay_ms: radio.scan_takes.ms(),
  }
}

fn FakeRadio.is_scanning(self) -> Bool { @scanning_until is some(end) and Clock.monotonic() < end }

fn Field.has_scan_amid_change(self) -> Bool {
  @links.any(
    (name, link) => (link.near.is_scanning() or link.far.is_scanning())
      and @links.any(
        (other, other_link) => other_link.is_changing()
          and (other == name or @leads_to(name, other) or @leads_to(other, name))
      )
  )
}

fn refusal() -> FakeResponse { FakeResponse { status: 409 } }

fn FakeRadio.is_armed_for(self, change: Str) -> Bool { @armed is some((id, _)) and id == change }

// A move arms the far end first, and a rescue never does.
fn FakeLink.is_rescue(self, change: Str) -> Bool { not @far.used_changes.has(change) }

fn FakeLink.far_end_kept_its_change(self) -> Bool { @far.used_changes.last() == @far.confirmed }

fn FakeLink.has_rested_for(self, time: Duration) -> Bool {
  [@near.reverses_at, @far.reverses_at].all(
    reversal => reversal is not some(at) or Clock.monotonic() - at >= time
  )
}

fn FakeLink.is_changing(self) -> Bool { @near.armed is not none or @far.armed is not none }

pub fn Field.leads_to(self, name: Str, other: Str) -> Bool {
  link = @links.get(other) else return false
  link.near_mast == name or @leads_to(name, link.near_mast)
}

fn Field.arm(edit self, name: Str, is_far: Bool, request: PeerRequest) -> FakeResponse {
  change = request.text_at("change")
  time = 1s * request.int_at("seconds")
  ends = copy @links[name]
  edit radio = @links[name].end(is_far)
  if radio.is_armed_for(change) { return FakeResponse {} }
  if radio.armed is not none or radio.used_changes.has(change) { return refusal() }
  if not is_far and ends.is_rescue(change) and not ends.far_end_kept_its_change() {
    expect ends.has_rested_for(time)  // Rule 13
  }

  radio.armed = (change, Clock.monotonic() + time)
  radio.reverses_at = Clock.monotonic() + time
  radio.used_changes.push(change)
  @links[name].near.answered_on = 0
  @links[name].far.answered_on = 0
  changing = @links.count((_, link) => link.is_changing())
  @most_changing_at_once = max(@most_changing_at_once, changing)
  FakeResponse {}
}

fn Field.tune(edit self, name: Str, is_far: Bool, request: PeerRequest) -> FakeResponse {
  if not @links[name].end(is_far).is_armed_for(request.text_at("change")) { return refusal() }
  mhz = request.int_at("channel.mhz")
  for (low, high) in @closed { expect mhz + 10 <= low or mhz - 10 >= high }  // Rule 11
  near = copy @links[name].near
  if @links[name].is_rescue(request.text_at("change")) and near.mhz != mhz {
    expect not near.told_of_signal  // Rule 13
  }

  masts: List<Text> = [name, @links[name].near_mast]
  for other, link in @links {
    if other == name { continue }
    if @leads_to(name, other) or @leads_to(other, name) { expect not link.is_changing() }  // Rule 3
    if masts.has(other) or masts.has(link.near_mast) {
      for taken in [link.near.mhz, link.near.saved, link.far.mhz, link.far.saved] {
        expect (taken - mhz).abs() >= 20  // Rule 2
      }
    }
  }

  @links[name].end(is_far).retune(mhz, Clock.monotonic())
  FakeResponse {}
}

fn Field.confirm(edit self, name: Str, is_far: Bool, request: PeerRequest) -> FakeResponse {
  change = request.text_at("change")
  answered_on = (@links[name].near.answered_on, @links[name].far.answered_on)
  far_saved = @links[name].far.saved
  edit radio = @links[name].end(is_far)
  if radio.confirmed == change { return FakeResponse {} }
  if not radio.is_armed_for(change) { return refusal() }
  expect answered_on == (radio.mhz, radio.mhz)  // Rule 1
  expect is_far or far_saved == radio.mhz       // Rule 5
  radio.saved = radio.mhz
  radio.armed = none
  radio.reverses_at = none
  radio.confirmed = change
  FakeResponse {}
}

// Returns the channel that both ends are on for good, if there is one.
pub fn Field.channel_of(edit self, name: Str) -> Int? {
  @run_timers()
  link = @links[name]
  if link.is_changing() or link.near.mhz != link.far.mhz { none } else { link.near.mhz }
}
