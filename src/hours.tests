// Busy hours in the description.
import json
import server/scenarios { CommandResult, run_command }
import ./main

with scenarios

// Each text holds JSON values, or members of the top level.
data Description {
  top: Text = `"utc_offset":"+03:00",`,
  trunk: Text = "",
  market: Text = "",
  clinic: Text = `"mon-fri 08:00-17:00"`,
  school: Text = "",
}

fn link_entry(name: Str, near_mast: Str, far_mast: Str, spans: Str) -> Text {
  url = "http://10.0.0.1/{name}"
  entry = json.object()
    .put("name", name)
    .object("near", json.object().put("mast", near_mast).put("url", "{url}/near"))
    .object("far", json.object().put("mast", far_mast).put("url", "{url}/far"))
    .put("width", 20)
    .put("frequencies", [5180, 5200, 5220, 5240, 5260])
    .finish()
  if spans.is_empty() { entry } else { "\{\"busy_hours\":[{spans}],{entry[1..]}" }
}

fn with_description(given: Description, scene: fn()) {
  links = [
    link_entry("trunk", "town", "hill", given.trunk),
    link_entry("market", "hill", "market", given.market),
    link_entry("clinic", "market", "clinic", given.clinic),
    link_entry("school", "town", "school", given.school),
  ]
  text = "\{\"home\":\"town\",{given.top}\"links\":[{links.join(",")}]}"
  scenarios.run(main.main, autostart: false, files: [("network.json", text)], scene)
}

fn expect_refusal(given: Description, message: Str) {
  with_description(given, () => {
    for command in ["check", "history", "status", "run"] {
      refusal = run_command(command)
      expect refusal.exit_code == 2 and refusal.stdout == "" and refusal.stderr.contains(message)
    }
  })
}

test "every command refuses a malformed span" {
  span = each(
    `"mon-fri 08:00-24:00"`,
    `"mon 08:60-17:00"`,
    `"mon 8:00-17:00"`,
    `"mon +8:00-17:00"`,
    `"mon 08:00:00-17:00"`,
    `"mon 08.00-17.00"`,
    `"mon 08:00"`,
    `"mon 08:00-17:00-18:00"`,
    `"mon  08:00-17:00"`,
    `" mon 08:00-17:00"`,
    `"mon 08:00-17:00 "`,
    `"Mon 08:00-17:00"`,
    `"monday 08:00-17:00"`,
    `"mon- 08:00-17:00"`,
    `"mon-wed-fri 08:00-17:00"`,
    `"mon é:00-17:00"`,
    `"08:00-17:00"`,
    `"mon"`,
    `""`,
    "8",
    "null",
  )
  on_top = Description { top: `"utc_offset":"+03:00","busy_hours":[` + span + "]," }
  expect_refusal(each(Description { clinic: span }, on_top), "busy_hours")
}

test "every command refuses a bad offset, even with no span" {
  offset = each(`"+14:01"`, `"-14:01"`, `"03:00"`, `"+3:00"`, `"+03:60"`, `"+03"`, `"Z"`, `""`, "3")
  given = Description { top: "\"utc_offset\":{offset}," }
  expect_refusal(each(copy given, Description { ..given, clinic: "" }), "utc_offset")
}

test "any span needs an offset" {
  expect_refusal(Description { top: "" }, "utc_offset")
  expect_refusal(Description { top: `"busy_hours":["sat 06:00-14:00"],`, clinic: "" }, "utc_offset")
}

test "an offset may be 14 hours either way, and a link may be free for just a minute" {
  top = each(`"utc_offset":"+14:00",`, `"utc_offset":"-14:00",`)
  with_description(Description { top, school: `"mon-sat 00:00-00:00","sun 00:00-23:59"` }, () => {
    expect run_command("check").exit_code == 0
  })
}

test "the first link that is busy all week is refused" {
  halves = Description { market: `"mon-sun 06:00-18:00"`, clinic: `"mon-sun 18:00-06:00"` }
  expect_refusal(halves, "link trunk is never free")
  expect_refusal(Description { school: `"thu-wed 09:30-09:30"` }, "link school is never free")
}
