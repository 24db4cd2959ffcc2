// How high the water came in each room, and which parts that affects.
import ./affected_table { AffectedTable }
import ./house_frame { HouseFrame }
import ./panel_card { PanelCard }
import ./rooms { Rooms }
import ./rules/house { House }
import ./rules/tally
import ./water_sliders { AdjustableCutaway }

pub view FloodScreen(house_key: Text) at "/houses/{house_key}/flood" {
  <HouseFrame house_key={house_key} step={:flood}>
    view screen(home) {
      <div class="beside">
        if home.rooms.is_empty() {
          <p class="empty">"Add the rooms, and the house is drawn here as you go."</p>
        } else {
          <AdjustableCutaway house_key={house_key} home={home}/>
        }
        <div class="stack">
          <Rooms house_key={house_key} home={home}/>
          <PanelCard house_key={house_key} home={home}/>
        </div>
      </div>
      <Affected home={home}/>
    }
  </HouseFrame>
}

view Affected(home: House) {
  live figures = tally.of(home)

  <section class="stack">
    <hgroup>
      <h2>"Affected parts"</h2>
      <p>"{@figures.affected} affected, {@figures.open} still to resolve"</p>
    </hgroup>
    <AffectedTable home={home} is_sortable={true}/>
  </section>
}
