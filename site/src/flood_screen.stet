// How high the water came in each room, and which parts that affects.
import icons { Icon }
import locale
import ./affected_table { AffectedTable }
import ./house_frame { HouseFrame }
import ./panel_card { PanelCard }
import ./rooms { Rooms }
import ./rules/house { House }
import ./rules/tally
import ./water_sliders { AdjustableCutaway }

pub view FloodScreen(house_key: Text) at "/houses/{house_key}/flood" {
  <HouseFrame house_key={house_key} step={:flood}>
    view screen(home) {
      <div class="beside">
        if home.rooms.is_empty() {
          <div class="plot">
            <Icon name={icons.house}/>
            <p>"Add the rooms, and the house is drawn here as you go."</p>
          </div>
        } else {
          <AdjustableCutaway house_key={house_key} home={home}/>
        }
        <div class="stack">
          <Rooms house_key={house_key} home={home}/>
          <PanelCard house_key={house_key} home={home}/>
        </div>
      </div>
      <Affected house_key={house_key} home={home}/>
    }
  </HouseFrame>
}

view Affected(house_key: Str, home: House) {
  live figures = tally.of(home)
  live unmeasured = home.rooms.filter(room => room.water is none).map(room => room.name)

  <section class="stack">
    <hgroup>
      <h2>"Affected parts"</h2>
      <p>"{@figures.affected} affected, {@figures.open} still to resolve"</p>
    </hgroup>
    if not @unmeasured.is_empty() {
      <p class="alert warning">
        "This list may grow, since there's no flood line yet for {locale.list(@unmeasured)}."
      </p>
    }
    <AffectedTable rows={affected_table.rows_of(home)} house_key={house_key}/>
  </section>
}
