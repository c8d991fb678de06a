// Which descriptions are accepted: their shape, their policy and their URLs.
import server/scenarios { CommandResult, run_command, write_file }
import ./descriptions { Description, link_entry }
import ./scenes { expect_refusal, with_description }

with scenarios

const trunk = link_entry("trunk", "town", "hill")
const market = link_entry("market", "hill", "market")
const clinic = link_entry("clinic", "market", "clinic")

test "links may be described in any order, and check keeps to it" {
  with_description(Description { links: [trunk] }, () => {
    links = [clinic, link_entry("school", "hill", "school"), trunk, market]
    write_file("valley.json", Description { links }.to_json())
    expect run_command("--network valley.json check") == CommandResult {
      stdout: """
        clinic: town > hill > market > clinic
        school: town > hill > school
        trunk: town > hill
        market: town > hill > market

        """,
    }
  })
}

test "a second way to a mast is refused" {
  with_description(
    Description { links: [trunk, market, link_entry("spare", "town", "market")] },
    () => {
      expect_refusal("check", 2, "link spare leads to a mast that is reached another way")
    },
  )
}

test "a link that nothing leads to is refused" {
  with_description(Description { links: [trunk, clinic] }, () => {
    expect_refusal("status", 2, "no chain of links leads from the home mast to link clinic")
  })
}

test "a reversal time of over a day is refused" {
  with_description(Description { links: [trunk], policy: `{"reversal_seconds":86401}` }, () => {
    expect_refusal("run", 2, "reversal_seconds has to be from 1 to 86400")
  })
}

// Runs a scene on a chain of two links, whose radios have these URLs.
fn with_radios(urls: [Str; 4], scene: fn()) {
  var links = [trunk, market]
  for i, edit link in links {
    link.near_url = urls[2 * i]
    link.far_url = urls[2 * i + 1]
  }

  with_description(Description { links }, scene)
}

fn refusal_of(url: Str) -> CommandResult {
  CommandResult { exit_code: 2, stderr: "keeper: two radios have the URL {url}\n" }
}

const accepted = CommandResult { stdout: "trunk: town > hill\nmarket: town > hill > market\n" }

test "every command refuses one radio under two spellings, and names the later one" {
  (first, repeat) = each(
    ("http://10.0.0.1/radio", "http://10.0.0.1/radio//"),
    ("http://10.0.0.1/radio", "http://10.0.0.1:80/radio"),
    ("http://10.0.0.1/radio", "http://10.0.0.1//radio"),
    ("https://10.0.0.1:443/radio/?id=1", "https://10.0.0.1/radio?id=1"),
  )
  var urls: [Str; 4] = [
    first,
    "http://10.0.0.2/radio",
    "http://10.0.0.3/radio",
    "http://10.0.0.4/radio",
  ]
  urls[each(1..4)] = repeat
  with_radios(urls, () => {
    for command in ["check", "history", "status", "run"] {
      expect run_command(command) == refusal_of(repeat)
    }
  })
}

test "another port, scheme, path or query is another radio" {
  urls: [Str; 4] = each(
    [
      "http://10.0.0.1/radio", "http://10.0.0.1:8080/radio", "http://10.0.0.1:443/radio",
      "https://10.0.0.1/radio",
    ],
    [
      "http://10.0.0.1/radio?id=1", "http://10.0.0.1/radio?id=2", "http://10.0.0.1/radio",
      "http://10.0.0.1/radio/2",
    ],
  )
  with_radios(urls, () => { expect run_command("check") == accepted })
}

// Where a radio is. Any two of these that differ are different radios.
data Place { is_https: Bool, host: Choice, port: Choice, path: Choice, query: Choice }

type Choice = Int where 0 <= it < 5
type Slashes = Int where 0 <= it <= 2

const hosts: List<Text> = ["10.0.0.1", "10.0.0.18", "mast.example", "[fd00::1]", "[fd00::1:80]"]
const ports = [80, 443, 8, 8080, 4430]
const paths: List<Text> = ["", "/radio", "/radio/2", "/radio2", "/radio:80"]
const queries: List<Text> = ["", "?", "?at=a", "?at=a/", "?at=a//"]

data Spelling { in_capitals: Bool, shows_own_port: Bool, extra: Slashes, at_end: Slashes }

fn Place.url(self, spelling: Spelling) -> Text {
  (scheme, own_port) = if @is_https { ("https", 443) } else { ("http", 80) }
  number = ports[@port]
  shown_port = if number == own_port and not spelling.shows_own_port { "" } else { ":{number}" }
  path = paths[@path].replace("/", "/".repeat(1 + spelling.extra)) + "/".repeat(spelling.at_end)
  url = "{scheme}://{hosts[@host]}{shown_port}{path}{queries[@query]}"
  if spelling.in_capitals { url.upper_ascii() } else { url }
}

test "two URLs are refused just if they spell one place" (a: Place, b: Place, ways: [Spelling; 2]) {
  other = each(
    a,
    Place { ..a, is_https: b.is_https },
    Place { ..a, host: b.host },
    Place { ..a, port: b.port },
    Place { ..a, path: b.path },
    Place { ..a, query: b.query },
  )
  (first, second) = (a.url(ways[0]), other.url(ways[1]))
  with_radios([first, "http://10.0.0.2", second, "http://10.0.0.4"], () => {
    expect run_command("check") == if other == a { refusal_of(second) } else { accepted }
  })
}

fn expect_no_http_url(mast: Str) {
  for command in ["check", "history", "hours", "status", "run"] {
    stderr = "keeper: a radio on {mast} has no http or https URL\n"
    expect run_command(command) == CommandResult { exit_code: 2, stderr }
  }
}

test "every command refuses a WebSocket URL" {
  (mast, urls): (Str, [Str; 4]) = each(
    (
      "hill",
      [
        "http://10.0.0.1/radio", "ws://10.0.0.1/radio", "http://10.0.0.3/radio",
        "http://10.0.0.4/radio",
      ],
    ),
    (
      "market",
      [
        "https://10.0.0.1/radio", "https://10.0.0.2/radio", "https://10.0.0.3/radio",
        "wss://10.0.0.4/radio",
      ],
    ),
    (
      "town",
      [
        "ws://10.0.0.1:8080/radio", "http://10.0.0.2/radio", "http://10.0.0.3/radio",
        "http://10.0.0.4/radio",
      ],
    ),
  )
  with_radios(urls, () => expect_no_http_url(mast))
}

test "ws and wss may be a host or a path" {
  urls: [Str; 4] = [
    "http://ws/radio", "HTTPS://10.0.0.2/wss", "HTTP://10.0.0.3/ws", "https://wss/radio",
  ]
  with_radios(urls, () => { expect run_command("check") == accepted })
}

table Scheme | word: Str {
  http       | "http"
  https      | "https"
  ws         | "ws"
  wss        | "wss"
  ftp        | "ftp"
  file       | "file"
  longer     | "httpss"
  joined     | "http+unix"
}

test "a URL is accepted just if its scheme is http or https, in any case" (capitals: [Bool; 9]) {
  scheme = each(Scheme.all)
  var url = ""
  for i, byte in scheme.word.bytes {
    url.push_char(Char(if capitals[i] { byte.upper_ascii() } else { byte }))
  }

  url.add("://10.0.0.4/radio")
  with_radios(["http://10.0.0.1", "http://10.0.0.2", "http://10.0.0.3", url], () => {
    if scheme is :http | :https {
      expect run_command("check") == accepted
    } else {
      expect_no_http_url("market")
    }
  })
}
