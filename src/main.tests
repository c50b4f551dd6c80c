// Installs the real program on a simulated machine, for the tests in scenarios/.
import server/scenarios

pub fn with_machine(scene: fn()) {
  scenarios.run(
    main,
    autostart: false,
    settings: ["HOLDS_SOCKET=holds.sock"],
    other_programs: _ => main(),  // a step's keeper
    scene,
  )
}
