// Which URLs are the same radio's.
import json
import server/scenarios { CommandResult, run_command }
import ./main

with scenarios

fn link_entry(name: Str, masts: [Str], urls: [Str]) -> Text {
  json.object()
    .put("name", name)
    .object("near", json.object().put("mast", masts[0]).put("url", urls[0]))
    .object("far", json.object().put("mast", masts[1]).put("url", urls[1]))
    .put("width", 20)
    .put("frequencies", [5180, 5200, 5220])
    .finish()
}

// Runs a scene on a chain of two links, whose radios have these URLs.
fn with_radios(urls: [Str; 4], scene: fn()) {
  trunk = link_entry("trunk", ["town", "hill"], urls[..2])
  market = link_entry("market", ["hill", "market"], urls[2..])
  description = "\{\"home\":\"town\",\"links\":[{trunk},{market}]}"
  scenarios.run(main.main, autostart: false, files: [("network.json", description)], scene)
}

fn refusal_of(url: Str) -> CommandResult {
  CommandResult { exit_code: 2, stderr: "keeper: two radios have the URL {url}\n" }
}

const accepted = CommandResult { stdout: "trunk: town > hill\nmarket: town > hill > market\n" }

test "every command refuses one radio under two spellings, and names the later one" {
  (first, repeat) = each(
    ("http://10.0.0.1/radio", "http://10.0.0.1/radio//"),
    ("http://10.0.0.1/radio", "http://10.0.0.1:80/radio"),
    ("http://10.0.0.1/radio", "http://10.0.0.1//radio"),
    ("https://10.0.0.1:443/radio/?id=1", "https://10.0.0.1/radio?id=1"),
  )
  var urls: [Str; 4] = [
    first,
    "http://10.0.0.2/radio",
    "http://10.0.0.3/radio",
    "http://10.0.0.4/radio",
  ]
  urls[each(1..4)] = repeat
  with_radios(urls, () => {
    for command in ["check", "history", "status", "run"] {
      expect run_command(command) == refusal_of(repeat)
    }
  })
}

test "another port, scheme, path or query is another radio" {
  urls: [Str; 4] = each(
    [
      "http://10.0.0.1/radio", "http://10.0.0.1:8080/radio", "http://10.0.0.1:443/radio",
      "https://10.0.0.1/radio",
    ],
    [
      "http://10.0.0.1/radio?id=1", "http://10.0.0.1/radio?id=2", "http://10.0.0.1/radio",
      "http://10.0.0.1/radio/2",
    ],
  )
  with_radios(urls, () => { expect run_command("check") == accepted })
}
