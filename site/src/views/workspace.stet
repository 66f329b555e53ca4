// The three ways to look at the network, and a field to find a point in it.
import icons { Icon }
import widgets/tabs
import ../dialogs
import ../scene
import ./log_table { LogTable }
import ./network_map { NetworkMap }
import ./outline { Outline }
import ./point_picker { PointPicker }
import ./timeline { Timeline }

table Tab | label: Str {
  map     | "Map"
  outline | "Outline"
  log     | "Log"
}

pub view Workspace() {
  var shown = Tab.map
  var search = ""

  <section class="workspace">
    <div class="row tools">
      <tabs.Tabs
        id="views"
        aria-label="Views"
        items={Tab.all}
        selected={@shown}
        on.select={@shown = value}
      >
        view label(tab) { {tab.label} }
      </tabs.Tabs>
      <div class="search end">
        <PointPicker
          aria-label="Find a home or box"
          placeholder="Find a home or box"
          text={edit @search}
          on.pick={
            @search = ""
            scene.select(value.id)
          }
        />
      </div>
      <button class="ghost" aria-label="Add box" on.click={dialogs.open(:new_point(:box, none))}>
        <Icon name={icons.plus}/><span class="wide-only">"Add box"</span>
      </button>
    </div>
    <Timeline/>
    <tabs.Panel id="views" class="view">
      match @shown {
        :map => <NetworkMap/>
        :outline => <Outline/>
        :log => <LogTable/>
      }
    </tabs.Panel>
  </section>
}
