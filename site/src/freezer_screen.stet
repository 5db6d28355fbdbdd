// The first screen, which is a household's own freezer.
import ../../src/households
import ./layout { Shell }

view FreezerScreen() at "/" in Shell {
  live profile = await Server.households.mine()

  <title>"Your freezer"</title>
  <hgroup><h1>"Your freezer"</h1><p>"{@profile.name}, {@profile.community}"</p></hgroup>
}
