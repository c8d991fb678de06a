// Talks to radios, by the protocol in PROTOCOL.md. Silence is an everyday answer here, so it's a
// value and not a failure.
import json { Json }
import settings
import tasks
import web
import ./channel { Channel }
import ./last_words { LastWords, Word }
import ./policy { Decibels }
import ./status { Reading, Status }

// This keeps a sweep of the whole network from crowding its first link.
pub const max_links_asked_at_once = 32

// How often a call that matters is tried, since it may cross a poor link.
pub const attempts = 3

// Of the many radios behind a lossy trunk, one or another nearly always misses a few calls.
const attempts_before_giving_up = 9

// The ids of the keeper's changes begin with this, so that it knows them even after a restart.
pub const own_change_prefix = "keeper-"

pub type Radio { name: Text, api: web.Client }

// A link's two radios. The keeper reaches `far` only through `near`.
pub data Ends { near: Radio, far: Radio }

pub fn Radio.new(name: Str, url: Url, network: web.Network, timeout: Duration) -> Radio {
  var api = web.Client { site: web.site(url), network, timeout }
  if settings.has("RADIO_TOKEN") { api.auth = web.bearer_from_env("RADIO_TOKEN", url) }
  Radio { name, api }
}

pub fn Radio.status(self) -> Status? {
  status = @api.get_json<Status>("/status") catch _ { return none }
  LastWords.note(@name, Word { status, heard_at: Clock.monotonic() })
  status
}

// The keeper's own changes are left out, since their turns and reservations cover them to the end.
fn Radio.last_word(self) -> Status? {
  word = try LastWords.recall(@name)
  is_own = word.status.change is some(id) and id.starts_with(own_change_prefix)
  if is_own { none } else { word.status }
}

// Asks whether it hears the other end on any channel but this one. If it's silent, its latest
// answer stands.
pub fn Radio.has_signal_off(self, channel: Channel) -> Bool {
  claim any Radio.status(asked) returned answer {
    identical(asked, self)
      and if answer is some(status) {
        result == (status.channel != channel and status.snr_db is not none)
      }
  }

  status = @status() else LastWords.recall(@name)?.status else return false
  status.channel != channel and status.snr_db is not none
}

fn Radio.fell_silent(self, since: MonotonicTime) -> Bool {
  word = LastWords.recall(@name) else return false
  if word.heard_at < since { return false }
  for _ in 0..attempts_before_giving_up {
    if @status() is not none { return false }
  }

  true
}

// Asks for the status again, to tell the operator what goes wrong.
pub fn Radio.trouble(self) -> LogLine? {
  _ = @api.get_json<Status>("/status") catch e { return "{e}" }
  none
}

spec fn Radio.has_said(self, status: Status?) -> Bool {
  any Radio.status(asked) returned answer { identical(asked, self) and answer == status }
}

pub fn Ends.read(self) -> Reading {
  claim @near.has_said(result.near) and @far.has_said(result.far)

  (near, far) = tasks.all(() => @near.status(), () => @far.status())
  Reading { near, far }
}

// Like `read`, but asks again if an end is silent.
pub fn Ends.read_patiently(self) -> Reading {
  claim @near.has_said(result.near) and @far.has_said(result.far)

  // An end that has answered isn't passed off as silent.
  claim every Ends.read(_) returned answers {
    (answers.near is none or result.near is not none)
      and (answers.far is none or result.far is not none)
  }

  var reading = Reading { near: none, far: none }
  for _ in 0..attempts {
    latest = @read()
    reading = Reading { near: latest.near else reading.near, far: latest.far else reading.far }
    if reading.is_complete() { break }
  }

  reading
}

// What each end said last, whoever asked it and however long ago.
pub fn Ends.last_words(self) -> Reading {
  Reading { near: @near.last_word(), far: @far.last_word() }
}

// Whether an end that's silent in this reading has answered anyone since that time, and can't be
// made to answer now. If it does answer, that's its last word.
pub fn Ends.fell_silent(self, reading: Reading, since: MonotonicTime) -> Bool {
  (reading.near is none and @near.fell_silent(since))
    or (reading.far is none and @far.fell_silent(since))
}

data ScanResult is Json { noise_dbm: List<Decibels> }

// Returns the noise on each channel.
pub fn Radio.scan(self, channels: [Channel], timeout: Duration) -> List<Decibels>? {
  body = json.object().put("channels", copy channels).finish()
  request = web.Request { method: "POST", body: :json(body), timeout }
  found = @api.request("/scan", request).parse_json<ScanResult>() catch _ { return none }
  if found.noise_dbm.size == channels.size { found.noise_dbm } else { none }
}

pub type End = near | far

// These three return whether the radio said yes. It may have obeyed even if it didn't say so.
pub fn Ends.arm(self, end: End, change: Str, reverse_after: Duration) -> Bool {
  claim result == (Ends.order(end: end) returned true)

  body = json.object().put("change", change).put("seconds", reverse_after.seconds())
  @order(end, "/arm", body.finish())
}

pub fn Ends.tune(self, end: End, change: Str, channel: Channel) -> Bool {
  claim result == (Ends.order(end: end) returned true)

  @order(end, "/tune", json.object().put("change", change).put("channel", channel).finish())
}

pub fn Ends.confirm(self, end: End, change: Str) -> Bool {
  claim result == (Ends.order(end: end) returned true)

  @order(end, "/confirm", json.object().put("change", change).finish())
}

fn Ends.order(self, end: End, path: Url, body: Str) -> Bool {
  claim before web.Client.post(api, _, _, _) {
    identical(api, match end {
      :near => @near.api
      :far => @far.api
    })
  }

  claim result == (web.Client.post returned _)

  radio = if end is :near { @near } else { @far }
  _ = radio.api.post(path, :json(body)) catch _ { return false }
  true
}
