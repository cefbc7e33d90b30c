// The list of details, where the educator chooses which one to draw.
import icons { Icon }
import ../rules/details { Detail }
import ../state/studio
import ./roster { NameField, RemoveButton, Roster, Row }

pub view DetailsPanel() {
  <Roster
    kind={:detail}
    introduction="Eyes, a mouth or a mast can be raised lines and dots, with no label. Draw them with the Line tool, and put them in order under Tour."
    count={studio.current.details.size}
    on.add={studio.add_detail()}
  >
    for detail in studio.current.details { <DetailRow detail={detail}/> }
  </Roster>
}

view DetailRow(detail: Detail) {
  live is_selected = studio.selected_detail?.id == detail.id

  <Row
    kind={:detail}
    title={detail.title()}
    is_selected={@is_selected}
    on.select={studio.select_detail(detail.id)}
  >
    view summary() {
      <Icon name={icons.spline}/><strong>{detail.title()}</strong>
    }
    view editor() { <Editor detail={detail}/> }
  </Row>
}

view Editor(detail: Detail) {
  <NameField
    kind={:detail}
    id={detail.id}
    name={detail.name}
    on.rename={studio.change_detail(detail.id, it => it.name = copy value, "name")}
  />
  <RemoveButton
    kind={:detail}
    title={detail.title()}
    on.remove={studio.change(it => it.remove_detail(detail.id))}
  />
}
