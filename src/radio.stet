// Talks to one radio, by the protocol in PROTOCOL.md.
import settings
import web

pub type Radio { api: web.Client }

// A link's two radios. The keeper reaches `far` only through `near`.
pub data Ends { near: Radio, far: Radio }

pub fn Radio.new(url: Url, network: web.Network) -> Radio {
  auth: web.Auth? = if settings.has("RADIO_TOKEN") {
    web.bearer_from_env("RADIO_TOKEN", url)
  } else {
    none
  }

  Radio { api: web.Client { site: web.site(url), auth, network } }
}
