// Simulated radios for the scenes. A radio is reached only over the links that lead to it, and the
// rules in NOTES.md are checked at every call. This shares no logic with the keeper.
import json { Json }
import server/scenarios { FakeResponse, PeerRequest, Peers, peer_address }

pub data FakeRadio {
  mhz: Int,
  saved: Int,
  armed: (Text, MonotonicTime)? = none,
  used_changes: List<Text> = [],
  confirmed: Text = "",
  answered_on: Int = 0,  // the channel of its latest status since either end was tuned
  is_powered: Bool = true,
  ignores: List<Text> = [],  // the calls that never reach it
}

// A link is named after its far mast. Every channel is 20 MHz wide.
pub data FakeLink {
  near_mast: Text,
  near: FakeRadio,
  far: FakeRadio,
  frequencies: List<Int> = [5180, 5200, 5220, 5240, 5260],
  noise: Map<Int, Int> = Map(),
  hidden_noise: Map<Int, Int> = Map(),  // interference that a scan misses
}

pub fn link_on(near_mast: Str, mhz: Int) -> FakeLink {
  FakeLink { near_mast, near: FakeRadio { mhz, saved: mhz }, far: FakeRadio { mhz, saved: mhz } }
}

const signal_dbm = -60
const quiet_dbm = -90

fn FakeLink.scanned(self, mhz: Int) -> Int { @noise.get(mhz) else quiet_dbm }

fn FakeLink.snr(self) -> Int? {
  snr = signal_dbm - (@hidden_noise.get(@near.mhz) else @scanned(@near.mhz))
  if @near.is_powered and @far.is_powered and @near.mhz == @far.mhz and snr > 0 {
    snr
  } else {
    none
  }
}

// `events` has a line for each thing that a radio was made to do, and `scans` a link for each scan.
pub shared type Field {
  pub links: Map<Text, FakeLink>,
  pub events: List<Text> = [],
  pub scans: List<Text> = [],
  pub most_changing_at_once: Int = 0,
}

//     town ── hill ─┬─ market ── clinic
//                   └─ school
pub fn valley_links() -> Map<Text, FakeLink> {
  Map.of_pairs([
    ("hill", link_on("town", 5180)),
    ("market", link_on("hill", 5200)),
    ("school", link_on("hill", 5220)),
    ("clinic", link_on("market", 5180)),
  ])
}

pub fn valley() -> Field { Field { links: valley_links() } }

// Returns the network.json for these links.
pub fn describe(links: Map<Text, FakeLink>, policy: Str) -> Text {
  air = peer_address("air")
  entries = links.map(
    (name, link) => json.object()
      .put("name", name)
      .object("near", json.object().put("mast", link.near_mast).put("url", "{air}/{name}/near"))
      .object("far", json.object().put("mast", name).put("url", "{air}/{name}/far"))
      .put("width", 20)
      .put("frequencies", link.frequencies)
      .finish()
  )
  "\{\"home\":\"town\",\"policy\":{policy},\"links\":[{entries.join(",")}]}"
}

pub Field is Peers {
  fn respond(edit self, request: PeerRequest) -> FakeResponse {
    [_, name, end, call] = request.route else return FakeResponse { status: 404 }
    @run_timers()
    is_far = end == "far"
    radio = copy @links[name].end(is_far)
    mast = if is_far { name } else { @links[name].near_mast }
    if not @reaches(mast) or not radio.is_powered or radio.ignores.has(call) { return silence() }

    response = match call {
      "status" => @status(name, is_far)
      "scan" => @scan(name, request)
      else => FakeResponse { status: 404 }
    }

    if @reaches(mast) { response } else { silence() }
  }
}

fn silence() -> FakeResponse { FakeResponse { status: 0, delay_ms: 10_000 } }

fn FakeLink.end(self, is_far: Bool) -> edit FakeRadio {
  if is_far { @far } else { @near }
}

fn Field.reaches(self, mast: Str) -> Bool {
  link = @links.get(mast) else return true
  link.snr() is not none and @reaches(link.near_mast)
}

fn FakeRadio.run_timer(edit self) {
  if @armed is some((_, due)) and Clock.monotonic() >= due {
    @armed = none
    @mhz = @saved
  }
}

fn Field.run_timers(edit self) {
  for _, edit link in @links {
    link.near.run_timer()
    link.far.run_timer()
  }
}

// A technician arms the far radio.
pub fn Field.arm_by_hand(edit self, name: Str, time: Duration) {
  @links[name].far.armed = ("by hand", Clock.monotonic() + time)
}

data Band { mhz: Int, width: Int }
data StatusBody is Json { channel: Band, saved: Band, change: Text?, snr_db: Int? }

fn Field.status(edit self, name: Str, is_far: Bool) -> FakeResponse {
  snr_db = @links[name].snr()
  edit radio = @links[name].end(is_far)
  radio.answered_on = radio.mhz
  body = StatusBody {
    channel: Band { mhz: radio.mhz, width: 20 },
    saved: Band { mhz: radio.saved, width: 20 },
    change: radio.armed.map(((change, _)) => change),
    snr_db,
  }

  FakeResponse { body: json.encode(body) }
}

fn Field.scan(edit self, name: Str, request: PeerRequest) -> FakeResponse {
  @scans.push(name)
  noise = List.filled_by(
    request.int_at("channels.size"),
    i => @links[name].scanned(request.int_at("channels.{i}.mhz")),
  )
  FakeResponse { body: json.object().put("noise_dbm", noise).finish() }
}
