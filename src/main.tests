// Runs the real main on a simulated machine, for the tests in scenes/, which has a file for each
// subject. Their shared helpers are in desk.tests, plan_text.tests and fakes.tests.
import server/scenarios { Peers, peer_address }
import ./fakes { Newsroom }

with scenarios

with Peers = Newsroom {}

pub fn at_desk(scene: fn()) {
  variables: [Str] = [
    "PRODUCTION_URL={peer_address("production")}",
    "PRODUCTION_TOKEN=production-token",
    "PRINTER_URL={peer_address("printer")}",
    "PRINTER_TOKEN=printer-token",
  ]
  scenarios.run(main, autostart: false, settings: variables, scene)
}
