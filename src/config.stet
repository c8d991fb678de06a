// The operator's description of the network.
import error
import json { Json }
import settings
import system
import web
import ./channel { Channel, Megahertz }
import ./closures { ClosedRange }
import ./hours { BusySpan, Hours, UtcOffset }
import ./network { Link, UnplacedLink }
import ./policy { Policy }
import ./radio { Ends, Radio }

pub data ConfigFile is Json {
  home: Name,
  links: List<LinkEntry>,
  policy: Policy = Policy {},
  ca_file: Path?,
  utc_offset: UtcOffset?,
  busy_hours: List<BusySpan> = [],
  closed_mhz: List<ClosedRange> = [],
}

pub data LinkEntry {
  name: Name,
  near: EndEntry,
  far: EndEntry,
  width: Megahertz,
  frequencies: List<Megahertz>,
  busy_hours: List<BusySpan> = [],
}

pub data EndEntry { mast: Name, url: system.Setting }

// A link's name is also the name of a file, and a mast mustn't have two spellings.
pub type Name = Text where is_name(it), "has to be 1 to 100 small letters, digits and dashes"

fn is_name(text: Str) -> Bool {
  1 <= text.size <= 100 and text.bytes.all(byte => byte is 'a'..='z' | '0'..='9' | '-')
}

// `links`, `radios` and `hours` are all indexed by LinkId.
pub type Config {
  pub readonly links: List<Link>,
  pub readonly radios: List<Ends>,
  pub readonly hours: List<Hours>,
  pub readonly closed: List<ClosedRange>,
  pub readonly policy: Policy,
}
  claim @radios.size == @links.size
  claim @hours.size == @links.size
  claim network.are_placed(@links)

pub fn Config.from_file(file: ConfigFile) -> Config {
  claim if succeeds { result.closed == file.closed_mhz }

  if file.links.is_empty() { fail error.other("there are no links") }
  file.refuse_repeated_urls()
  links = network.build(file.home, file.links.map(link => link.unplaced()))
  Config {
    links,
    radios: file.radios(),
    hours: file.hours_of(links),
    closed: file.closed_mhz,
    policy: file.policy,
  }
}

fn ConfigFile.hours_of(self, links: [Link]) -> List<Hours> {
  own = @links.map(link => link.busy_hours)
  has_spans = not @busy_hours.is_empty() or own.any(spans => not spans.is_empty())
  if has_spans and @utc_offset is none { fail error.other("busy hours need a utc_offset") }

  all = hours.of_links(links, own, @busy_hours, @utc_offset else hours.utc)
  for link in links {
    if all[link.id].is_never_free() { fail error.other("link {link.name} is never free") }
  }

  all
}

fn LinkEntry.unplaced(self) -> UnplacedLink {
  channels = @frequencies.map(mhz => Channel { mhz, width: @width })
  UnplacedLink { name: @name, near_mast: @near.mast, far_mast: @far.mast, channels }
}

fn ConfigFile.radios(self) -> List<Ends> {
  var connections = web.Network {}
  if @ca_file is some(path) { connections.add_roots(path) }
  timeout = @policy.call_timeout()
  @links.map(link => Ends {
    near: Radio("{link.name} near", link.near.address(), connections, timeout),
    far: Radio("{link.name} far", link.far.address(), connections, timeout),
  })
}

// `parse_url` alone would take ws and wss too, as other spellings of http and https.
fn EndEntry.address(self) -> Url {
  is_http = @url.text().lower_ascii().cut(':').0 is "http" | "https"
  if is_http and settings.parse_url(@url) is some(url) { return url }
  fail error.other("a radio on {@mast} has no http or https URL")
}

// A line that was copied and not edited would have the keeper retune the wrong radio.
fn ConfigFile.refuse_repeated_urls(self) {
  var seen = Set<Text>()
  for link in @links {
    for url in [link.near.url.text(), link.far.url.text()] {
      is_new = seen.add(normalized(url))
      if not is_new {
        fail error.other("two radios have the URL {system.unquoted_line(url)}")
      }
    }
  }
}

// Leaves out letter case, the scheme's own port, and the path's doubled and final slashes. A URL
// with parts that no radio's has is left for `address` to refuse.
fn normalized(url: Str) -> Text {
  lowered = url.lower_ascii()
  parts = Url.raw_parts(lowered) else return lowered
  (some(scheme), some(host)) = (parts.scheme, parts.host) else return lowered
  if parts.userinfo is not none or parts.fragment is not none { return lowered }

  var text = "{scheme}://{host}"
  if parts.port is some(number) and (scheme, number) is not ("http", 80) | ("https", 443) {
    text.add(":{number}")
  }

  for segment in parts.path.split('/') {
    if not segment.is_empty() { text.add("/{segment}") }
  }

  if parts.query is some(query) { text.add("?{query}") }
  text
}
