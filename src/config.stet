// The operator's settings for the worker.
import error
import json { Json }
import settings
import system
import web
import ./addresses { Address }
import ./batches { BatchSize }
import ./threads { Policy }

pub data Config is Json {
  directory: system.Setting,
  servers: Map<Text, system.Setting>,  // Each mailbox server's URL, by its name in the directory.
  moderator: Address,                  // The worker's own letters come from here.
  batch_size: BatchSize = 500,
  small_audience: Size = 25,  // A message is broad if it reaches more people than this.
  max_deliveries: Size = 5000,
  window_minutes: WindowMinutes = 60,
  // Servers refuse large mail, so a release that would be larger makes several combined messages.
  max_combined_bytes: Size = 10_000_000,
}

type WindowMinutes = Int where 1 <= it <= 24 * 60

pub fn Config.policy(self) -> Policy {
  Policy {
    small_audience: @small_audience,
    max_deliveries: @max_deliveries,
    window: 1m * @window_minutes,
  }
}

// Where the other servers are.
pub data Sites { directory: web.Site, servers: Map<Text, web.Site> }

pub fn Config.sites(self) -> Sites {
  var servers = Map<Text, web.Site>()
  for name, url in @servers { servers[name] = site(name, url) }
  Sites { directory: site("directory", @directory), servers }
}

// `name` says which setting is wrong, since a URL may hold a secret.
fn site(name: Str, url: system.Setting) -> web.Site {
  web.site(settings.parse_url(url) else fail error.other("the URL for {name} isn't valid"))
}
