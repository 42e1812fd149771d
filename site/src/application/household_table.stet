// The table that the application and the petition sheet both end with.
import extra/data_table
import ../draft
import ../rules/geography { Address }
import ../rules/larkfield { town }

// The first two headings are for each household's address and the closure's effect on it, and
// `rest` fills the columns after those. It's for paper, so it has every row on one page.
pub view HouseholdTable(
  label: Str,
  addresses: List<Address>,
  headings: [Text],
  cell_class: HtmlName? = none,
  rest: view(Address) = view(_) {},
) {
  live columns =
    headings.map(name => data_table.column(name, name, cell_class: cell_class, has_data: false))
  live one_page = data_table.Query { page_size: town.homes.size }
  live table = data_table.table(addresses, it => it.text(), @columns, @one_page)

  <data_table.Table table={@table} label={label} cards={false}>
    view cell(address, heading) {
      match headings.find(heading) {
        some(0) => "{address.text()}"
        some(1) => "{draft.impact_on(address).label}"
        else => rest(address)
      }
    }
  </data_table.Table>
}
