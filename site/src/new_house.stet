// Starting a house. A crew does dozens under one inspector, so it can begin from the last one.
import locale
import router
import widgets/dialog
import ./houses
import ./rules/house { Address, House }

pub view NewHouseDialog(on.close) {
  var copies_previous = true

  fn start(address: Address) {
    var home = House { address: address.trim() }
    if @copies_previous and houses.last_started is some(last) {
      (home.crew, home.limits, home.flood_date) = (last.crew, last.limits, last.flood_date)
    }

    router.push("/houses/{houses.start(home)}/job")
  }

  <dialog.Dialog aria-label="Start a house" on.close={on.close()}>
    <h2>"Start a house"</h2>
    <form on.submit={start(form)}>
      <label>"Address" <input name="address" autocomplete="off" autofocus/></label>
      if houses.last_started is some(last) {
        <label>
          <input type="checkbox" checked={edit @copies_previous}/>
          "Use the same names and limits as {last.address}"
          if last.flood_date is some(date) { ", and its flood date of {locale.date(date)}" }
        </label>
      }
      <footer>
        <button type="button" on.click={on.close()}>"Cancel"</button>
        <button class="primary">"Start"</button>
      </footer>
    </form>
  </dialog.Dialog>
}
