// Puts a network.json together. A field whose comment says JSON is written as it's given, so that a
// test can make a mistake in it, and is left out if it's none.
import json

pub data Description {
  links: List<LinkEntry>,
  policy: Text? = none,      // JSON
  utc_offset: Text? = none,  // JSON
  busy_hours: Text? = none,  // JSON
  closed_mhz: Text? = none,  // JSON
}

pub data LinkEntry {
  name: Text,
  near_mast: Text,
  far_mast: Text,
  near_url: Text,
  far_url: Text,
  width: Int = 20,
  frequencies: List<Int> = [5180, 5200, 5220, 5240, 5260],
  busy_hours: Text? = none,  // JSON
}

pub fn link_entry(
  name: Str,
  near_mast: Str,
  far_mast: Str,
  site: Str = "http://10.0.0.1",
) -> LinkEntry {
  LinkEntry {
    name,
    near_mast,
    far_mast,
    near_url: "{site}/{name}/near",
    far_url: "{site}/{name}/far",
  }
}

// The home mast is always the town.
pub fn Description.to_json(self) -> Text {
  top = json.object().put("home", "town").raw_list("links", @links.map(link => link.to_json()))
  finish(top, [
    ("policy", @policy),
    ("utc_offset", @utc_offset),
    ("busy_hours", @busy_hours),
    ("closed_mhz", @closed_mhz),
  ])
}

fn LinkEntry.to_json(self) -> Text {
  entry = json.object()
    .put("name", @name)
    .object("near", json.object().put("mast", @near_mast).put("url", @near_url))
    .object("far", json.object().put("mast", @far_mast).put("url", @far_url))
    .put("width", @width)
    .put("frequencies", @frequencies)
  finish(entry, [("busy_hours", @busy_hours)])
}

fn finish(take object: json.Writer, optional_members: [(Str, Text?)]) -> Text {
  for (name, given) in optional_members {
    if given is some(value) { object = object.raw(name, value) }
  }

  object.finish()
}
