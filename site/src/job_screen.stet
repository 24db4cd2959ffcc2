// Who is doing the job, and the limits that the inspector has set. Each field saves itself.
import router
import time { Date }
import widgets/dialog
import ./house_frame { HouseFrame }
import ./houses
import ./rules/house { Address, Amount, House, Test }
import ./rules/logbook
import ./unsaved { AskIfUnsaved }
import ./when_field
import ./wording

pub view JobScreen(house_key: Text) at "/houses/{house_key}/job" {
  <HouseFrame house_key={house_key} step={:job}>
    view screen(home) {
      <div class="columns">
        <Details house_key={house_key} home={home}/>
        <LimitFields house_key={house_key} home={home}/>
      </div>
      <footer class="row">
        <button class="ghost danger" on.click={await delete(house_key, home.address)}>
          "Delete this house"
        </button>
      </footer>
    }
  </HouseFrame>
}

fn delete(house_key: Text, address: Text) {
  detail = "Its flood lines, repairs, readings and requests will be erased from this device."
  if await dialog.confirm("Delete {address}?", detail, accept: "Delete", is_destructive: true) {
    houses.remove(house_key)
    router.push("/")
  }
}

view Details(house_key: Str, home: House) {
  <section class="card stack">
    <hgroup><h2>"House and electrician"</h2><p>"These go at the top of the request."</p></hgroup>
    <AddressField
      address={home.address}
      on.save={houses.change_without_undo(house_key, it => it.address = copy value)}
    />
    <label>
      "Meter number"
      <input
        value={home.meter}
        on.input={houses.change_without_undo(house_key, it => it.meter = copy value)}
      />
    </label>
    <FloodDateField house_key={house_key} date={home.flood_date}/>
    <label>
      "Electrician"
      <input
        value={home.crew.electrician}
        on.input={houses.change_without_undo(house_key, it => it.crew.electrician = copy value)}
      />
    </label>
    <label>
      "License number"
      <input
        value={home.crew.license}
        on.input={houses.change_without_undo(house_key, it => it.crew.license = copy value)}
      />
    </label>
  </section>
}

view AddressField(address: Address, on.save: Address) {
  var is_typing = false

  <label on.input={@is_typing = true} on.focusout={@is_typing = false}>
    "Address"
    <input
      value={address}
      on.change={
        on.save(value)
        @is_typing = false
      }
    />
  </label>
  <AskIfUnsaved is_unsaved={@is_typing} what="The address"/>
}

// A date field reports a change at each key, such as January on the way to typing 12. So this one
// saves only when it's left, or at Enter.
view FloodDateField(house_key: Str, date: Date?) {
  var is_typing = false

  fn save(typed: Date?) {
    (clock, flood) = (Clock.now(), typed.map(when_field.read_date))
    houses.change_without_undo(house_key, it => logbook.set_flood_date(edit it, flood, clock))
    @is_typing = false
  }

  <form on.focusout={save(form)} on.keydown.enter={save(form)} on.submit={save(form)}>
    <label>
      "Date of the flood"
      <input type="date" name="typed" value={date} on.input={@is_typing = true}/>
    </label>
  </form>
  <AskIfUnsaved is_unsaved={@is_typing} what="The flood's date"/>
}

view LimitFields(house_key: Str, home: House) {
  <section class="card stack">
    <hgroup>
      <h2>"The inspector's limits"</h2><p>"No test can pass until its limit is here."</p>
    </hgroup>
    <label>
      "Inspector"
      <input
        value={home.crew.inspector}
        on.input={houses.change_without_undo(house_key, it => it.crew.inspector = copy value)}
      />
    </label>
    for test in Test.all {
      <LimitField
        test={test}
        limit={home.limits.of(test)}
        on.save={houses.change_without_undo(house_key, it => it.limits.set(test, value))}
      />
    }
  </section>
}

// A named field is used because one that's tied to an Amount would show 300 as "300.000".
view LimitField(test: Test, limit: Amount?, on.save: Amount?) {
  live saved = limit.map(wording.number) else ""
  var typed: Text? = none

  fn save(amount: Amount?) {
    on.save(amount)
    @typed = none
  }

  // allow(form-timing): The form has just this field.
  // allow(unchecked-edit): It replaces only the limit that has just been typed over.
  <form on.change={save(form)} on.submit={save(form)}>
    <label>
      "{test.label}, {wording.bound(test)}"
      <span class="input">
        <input
          name="amount"
          inputmode="decimal"
          aria-label="Limit for {test.label}"
          value={@saved}
          on.input={@typed = value}
        />
        <span>{test.unit}</span>
      </span>
    </label>
  </form>
  <AskIfUnsaved is_unsaved={@typed is some(text) and text != @saved} what="A limit"/>
}
