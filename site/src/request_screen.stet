// The request for reconnection, and the button that prints it.
import icons { Icon }
import locale
import ./copy_warning { CopyWarning }
import ./house_frame { HouseFrame }
import ./paper { Paper }
import ./rules/issuing
import ./write_up

pub view RequestScreen(house_key: Text) at "/houses/{house_key}/request" {
  <HouseFrame house_key={house_key} step={:request}>
    view screen(home) {
      sheet = write_up.of(home)
      missing = issuing.missing_details(home).map(detail => "{detail.label}")
      <div class="row screen-only">
        <CopyWarning house_key={house_key} address={home.address}/>
        if not missing.is_empty() {
          <p class="alert warning">
            <span>
              "Before it's printed, "
              <a href="/houses/{house_key}/job">"enter {locale.list(missing)}"</a> "."
            </span>
          </p>
        }
        <button
          class="primary end"
          disabled={sheet.scope == :nothing or not missing.is_empty()}
          on.click={Window.print()}
        >
          <Icon name={icons.printer}/>"Print the request"
        </button>
      </div>
      <Paper sheet={sheet} is_draft={not missing.is_empty()}/>
    }
  </HouseFrame>
}
