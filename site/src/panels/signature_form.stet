import widgets/combobox { Combobox }
import ../rules/addresses
import ../rules/larkfield { town }
import ../rules/parties { is_filled }

const most_suggestions = 8

// Takes a name and an address. The children are the form's buttons.
pub view SignatureForm(
  name_id: HtmlName? = none,
  initial_name: Str = "",
  initial_address: Str = "",
  children: view(),
  on.save: (Text, Text),
) {
  var name = Text(initial_name)
  var address = Text(initial_address)
  var is_incomplete = false
  live completions = addresses.completions(town, @address)

  fn save() {
    @is_incomplete = not is_filled(@name) or not is_filled(@address)
    if @is_incomplete { return }
    on.save((@name, @address))
    (@name, @address) = ("", "")
  }

  <form on.submit={save()}>
    <div class="pair">
      <label>"Name" <input id={name_id} autocomplete="off" value={edit @name}/></label>
      <label>
        "Address"
        <Combobox
          placeholder="14 Maple St"
          text={@address}
          options={@completions[..min(@completions.size, most_suggestions)]}
          on.input={@address = value}
          on.pick={@address = value}
        >
          view row(option) { {option} }
        </Combobox>
      </label>
    </div>
    if @is_incomplete {
      <p class="danger" role="alert">"A signature needs both a name and an address."</p>
    }
    <div class="row">children()</div>
  </form>
}
