import widgets/tabs
import ./details_panel { DetailsPanel }
import ./readers_panel { ReadersPanel }
import ./regions_panel { RegionsPanel }
import ./tour_panel { TourPanel }

table Section | label: Str {
  regions     | "Regions"
  details     | "Details"
  readers     | "Readers"
  tour        | "Tour"
}

pub view SidePanel() {
  var section = Section.regions

  <tabs.Tabs
    id="sections"
    aria-label="Settings"
    items={Section.all}
    selected={@section}
    on.select={@section = value}
  >
    view label(tab) { {tab.label} }
  </tabs.Tabs>
  <tabs.Panel id="sections">
    match @section {
      :regions => <RegionsPanel/>
      :details => <DetailsPanel/>
      :readers => <ReadersPanel/>
      :tour => <TourPanel/>
    }
  </tabs.Panel>
}
