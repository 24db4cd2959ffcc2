// The requests that have been issued, and a preview of the next.
import icons { Icon }
import locale
import widgets/dialog
import widgets/tabs
import ./copy_warning { CopyWarning }
import ./cover_warnings { OutOfDate }
import ./house_frame { HouseFrame }
import ./houses
import ./paper { Paper }
import ./rules/house { House, Refusal }
import ./rules/issuing
import ./rules/outdating
import ./rules/switching
import ./wording
import ./write_up

// The preview goes by the next number.
pub view RequestScreen(house_key: Text, edit number: Int = 0) at "/houses/{house_key}/request" {
  // The yes is to what was on the screen, so it doesn't stand if another tab has changed the house.
  fn issue(take seen: House) {
    next = issuing.next_number(seen)
    detail = "It says: “{write_up.of(seen).summary}” It can't be changed or taken back."
    if not await dialog.confirm("Issue request {next}?", detail, accept: "Issue it") { return }

    clock = Clock.now()
    houses.change_without_undo(house_key, it => {
      if it != seen { fail Refusal.changed_meanwhile }
      sheet = write_up.of(it, issued_at: clock)
      issuing.issue(edit it, clock, sheet)
    })

    @number = next
  }

  <HouseFrame house_key={house_key} step={:request}>
    view screen(home) {
      next = issuing.next_number(home)
      shown = if 1 <= @number <= next { @number } else { usual_number(home) }
      <OutOfDate home={home}/>
      if home.requests.is_empty() {
        <Preview house_key={house_key} home={home} on.issue={await issue(home)}/>
      } else {
        <tabs.Tabs
          id="requests"
          class="screen-only numbers"
          aria-label="Requests"
          items={List.filled_by(next, at => at + 1)}
          selected={shown}
          on.select={@number = value}
        >
          view label(each) {
            if each == next { "Preview of the next" } else { "Request {each}" }
          }
        </tabs.Tabs>
        <tabs.Panel id="requests" class="stack">
          if home.requests.get(shown - 1) is some(issued) {
            <div class="row screen-only">
              <CopyWarning house_key={house_key} address={home.address}/>
              <button class="primary end" on.click={Window.print()}>
                <Icon name={icons.printer}/>"Print the request"
              </button>
            </div>
            <Paper
              sheet={issued.sheet}
              number={issued.number}
              status={status_of(home, issued.number)}
            />
          } else {
            <Preview house_key={house_key} home={home} on.issue={await issue(home)}/>
          }
        </tabs.Panel>
      }
    }
  </HouseFrame>
}

fn status_of(home: House, number: Int) -> paper.Status {
  if number < home.requests.size { return :replaced }
  if outdating.is_out_of_date(home) { :out_of_date } else { :current }
}

// The screen opens on the latest request, unless there's a reason for another.
fn usual_number(home: House) -> Int {
  has_more_to_ask = home.circuits.any(circuit => switching.power(home, circuit) == :ready)
  if home.requests.is_empty() or has_more_to_ask or outdating.is_out_of_date(home) {
    issuing.next_number(home)
  } else {
    home.requests.size
  }
}

view Preview(house_key: Str, home: House, on.issue) {
  live sheet = write_up.of(home)
  live missing = issuing.missing_details(home).map(detail => "{detail.label}")
  live obstacle = issuing.obstacle(home)

  <div class="row screen-only">
    <CopyWarning house_key={house_key} address={home.address}/>
    if not @missing.is_empty() {
      <p class="alert warning obstacle">
        <span>
          "It's a draft. Before it's issued or printed, "
          <a href="/houses/{house_key}/job">"enter {locale.list(@missing)}"</a> "."
        </span>
      </p>
    } else if @obstacle is some(why) {
      <p class="alert obstacle">{wording.refusal(why)}</p>
    }
    <div class="row end">
      <button
        disabled={@sheet.scope == :nothing or not @missing.is_empty()}
        on.click={Window.print()}
      >
        <Icon name={icons.printer}/>"Print the request"
      </button>
      <button class="primary" disabled={@obstacle is not none} on.click={on.issue()}>
        <Icon name={icons.stamp}/>"Issue the request"
      </button>
    </div>
  </div>
  <Paper
    sheet={@sheet}
    number={issuing.next_number(home)}
    status={if @missing.is_empty() { :preview } else { :draft }}
  />
}
