// Starting and changing a household, and who lives in it.
import calls { Edit, Seen }
import email { Email }
import server/scenarios { TestClient }
import ../../share/foods { Food }
import ../../share/profile { Profile }
import ../households
import ../housemates
import ../neighbors
import ./accounts { joined }
import ./freezers { fill }

// Has someone join and start a household, which is called "Ann's house" for Ann. `fill` says how
// its foods are eaten.
pub fn household(
  name: Str,
  community: Str = "Bethel",
  foods: List<(Food, Size)> = [],
) -> TestClient {
  client = joined(name)
  start_household(client, name, community)
  fill(client, foods)
  client
}

pub fn start_household(client: TestClient, name: Str, community: Str) {
  profile = Profile { name: "{name}'s house", community, contact: "Ask for {name} on channel 68" }
  client.send(Server.households.start(profile))
}

// Saves a household's details, with whichever of them are given changed.
pub fn change_details(
  client: TestClient,
  name: Str? = none,
  community: Str? = none,
  contact: Str? = none,
) {
  was = client.send(Server.households.mine())
  profile = Profile {
    name: name else was.name,
    community: community else was.community,
    contact: contact else was.contact,
  }

  _ = client.send(Server.households.update(Edit.of(was, profile)))
}

// The id of the asker's neighbor, such as "Bo's house" for Bo.
pub fn household_id_of(asker: TestClient, name: Str) -> Text {
  everyone = asker.send(Server.neighbors.list())
  (everyone.first_where(it => it.name == "{name}'s house") else panic("not a neighbor")).id
}

pub fn neighbor_names(client: TestClient) -> List<Text> {
  client.send(Server.neighbors.list()).map(it => it.name)
}

// The two ways in which a name can be refused.
pub const name_is_taken =
  "A household here already has that name. Add something that tells you apart."

pub const needs_a_letter = "Include a letter or a digit."

// ## Housemates

pub fn send_invitation(host: TestClient, name: Str) {
  host.send(Server.housemates.invite(Email.read("{name}@example.com") else never))
}

pub fn move_in(host: TestClient, guest: TestClient, name: Str) {
  send_invitation(host, name)
  guest.send(Server.housemates.join(guest.send(Server.housemates.my_invitations())[0].household_id))
}

// Has someone join and move in with the host.
pub fn housemate_of(host: TestClient, name: Str) -> TestClient {
  guest = joined(name)
  move_in(host, guest, name)
  guest
}

// The name is the host's own if they're leaving.
pub fn move_out(host: TestClient, name: Str) {
  people = host.send(Server.housemates.roster()).people
  leaver = people.first_where(it => it.name == name) else panic("not a housemate")
  host.send(Server.housemates.remove(Seen.of(leaver)))
}

// The ways in which a household of one stops being a neighbor.
pub type Departure = moves_away | leaves | is_disabled
