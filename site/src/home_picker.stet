// Choosing a home by typing part of its address.
import text_search
import widgets/combobox { Option }
import ../../src/street_map { MappedHome }

// A form's field, which gives the home's id.
pub view HomePicker(
  label: Str,
  name: HtmlName,
  homes: List<MappedHome>,
  is_required: Bool = false,
  initial: Option? = none,
  hint: Str = "",
) {
  var search = ""

  <div>
    <label>
      {label}
      <combobox.SearchableSelect
        name={name}
        options={matching(homes, @search)}
        initial={initial}
        on.search={@search = value}
        required={is_required}
        placeholder="Type an address"
      />
    </label>
    if not hint.is_empty() { <small class="hint">{hint}</small> }
  </div>
}

fn matching(homes: [MappedHome], search: Str) -> List<Option> {
  var found = homes.filter(home => text_search.contains(home.address, search))
  found.truncate(100)
  found.map(home => Option { value: home.id, label: home.address })
}
