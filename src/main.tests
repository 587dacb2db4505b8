// Scenes run the real main on a simulated network, disk and clock.
import server/scenarios
import ./party { joined }  // so that stet eval has it

// Starts the server, with no settings and no data, and runs a scene.
pub fn play(scene: fn()) { scenarios.run(main, scene) }

// Runs a scene with these settings, on the data that `prepare` has saved.
pub fn play_after(prepare: concurrent fn(), variables: [Str], scene: fn()) {
  scenarios.run(() => {
    prepare()
    main()
  }, settings: variables, scene)
}
