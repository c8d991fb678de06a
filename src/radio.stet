// Talks to radios, by the protocol in PROTOCOL.md. Silence is an everyday answer here, so it's a
// value and not a failure.
import settings
import tasks
import web
import ./status { Reading, Status }

// This keeps a sweep of the whole network from crowding its first link.
pub const max_links_asked_at_once = 32

pub type Radio { api: web.Client }

// A link's two radios. The keeper reaches `far` only through `near`.
pub data Ends { near: Radio, far: Radio }

pub fn Radio.new(url: Url, network: web.Network, timeout: Duration) -> Radio {
  var api = web.Client { site: web.site(url), network, timeout }
  if settings.has("RADIO_TOKEN") { api.auth = web.bearer_from_env("RADIO_TOKEN", url) }
  Radio { api }
}

pub fn Radio.status(self) -> Status? {
  @api.get_json<Status>("/status") catch _ { none }
}

// Asks for the status again, to tell the operator what goes wrong.
pub fn Radio.trouble(self) -> LogLine? {
  _ = @api.get_json<Status>("/status") catch e { return "{e}" }
  none
}

pub fn Ends.read(self) -> Reading {
  (near, far) = tasks.all(() => @near.status(), () => @far.status())
  Reading { near, far }
}
