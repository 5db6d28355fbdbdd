// The fields in which a household describes itself.
import editing { Draft }
import text_search
import widgets/combobox
import ../../share/profile { Profile }
import ./layout { Field }

// These are only suggestions, so that neighbors spell a place alike. Any other can be typed.
const communities: List<Text> = [
  "Anchorage", "Aniak", "Bethel", "Cordova", "Craig", "Delta Junction", "Dillingham", "Emmonak",
  "Fairbanks", "Fort Yukon", "Galena", "Glennallen", "Haines", "Homer", "Hoonah", "Hooper Bay",
  "Juneau", "Kenai", "Ketchikan", "Kodiak", "Kotzebue", "McGrath", "Naknek", "Nome", "North Pole",
  "Palmer", "Petersburg", "Seward", "Sitka", "Soldotna", "Talkeetna", "Tok", "Unalakleet",
  "Unalaska", "Utqiaġvik", "Valdez", "Wasilla", "Wrangell", "Yakutat",
]

pub view ProfileFields(edit draft: Draft<Profile>) {
  live typed = @draft.community.text()

  <Field
    label="Household name"
    hint="What your neighbors know you by."
    value={edit @draft.name}
    required
  />
  <div class="field">
    <label>
      "Town or village"
      <combobox.Combobox
        text={@typed}
        options={communities.filter(it => text_search.contains(it, @typed))}
        form-part={edit @draft.community}
        on.input={editing.enter(edit @draft.community, value)}
        on.pick={editing.enter(edit @draft.community, value)}
      >
        view row(community) { {community} }
      </combobox.Combobox>
    </label>
    <small class="muted">
      "Households in the same place are your neighbors. Type yours if it isn't listed."
    </small>
  </div>
  <Field
    label="How to reach you"
    hint="A phone number or directions. Another household sees it only on an accepted offer, while you're neighbors, and until 30 days after that offer was sent."
    value={edit @draft.contact}
  />
}
