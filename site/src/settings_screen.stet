// Where an area manager sets the area up.
import editing { Draft }
import router
import time { YearMonth }
import widgets/combobox
import widgets/toasts
import ../../share/months
import ../../src/area
import ./layout { Field, Shell }

view SettingsScreen() at "/settings" in Shell {
  live saved = await Server.area.settings()
  var draft = Draft.of(@saved)

  <title>"Area settings"</title>
  <h1>
    if @saved is none { "Set up your area" } else { "Area settings" }
  </h1>
  <form
    class="card short-form"
    edits={edit @draft}
    key={1}
    on.submit={
      await Server.area.save(form)
      toasts.show("The area's settings are saved.", kind: :success)
      router.push("/")
    }
  >
    <FirstMonthField month={edit @draft.first_month} saved={@saved?.first_month}/>
    <YearStartField month={edit @draft.year_start}/>
    <Field
      label="Currency"
      hint="A code such as GBP, EUR or USD. Changing it later doesn't convert any figures."
      value={edit @draft.currency}
      autocapitalize="characters"
      required
    />
    <TimeZoneField zone={edit @draft.time_zone}/>
    <footer><button class="primary">"Save"</button></footer>
  </form>
}

// Offers the last five years, and goes further back if the saved month does.
view FirstMonthField(edit month: Draft<YearMonth>, saved: YearMonth?) {
  var this_month = time.date(Clock.now()).year_month()
  live earliest = min(@this_month.plus_months(-60) else @this_month, saved else @this_month)

  <div>
    <label>
      "First month to collect"
      <select value={edit @month} required>
        <option value="">"Choose a month"</option>
        for choice in @earliest.through(@this_month).reversed() key "{choice}" {
          <option value="{choice}">{months.full_name(choice)}</option>
        }
      </select>
    </label>
    <small class="muted">"Branches owe a return for every month from this one on."</small>
  </div>
}

view YearStartField(edit month: Draft<time.Month>) {
  <div>
    <label>
      "Financial year starts in"
      <select value={edit @month} required>
        for choice in 1..=12 {
          <option value="{choice}">{time.month_names[choice - 1]}</option>
        }
      </select>
    </label>
    <small class="muted">
      "This only affects the shortcuts “Quarter to date” and “Year to date”."
    </small>
  </div>
}

view TimeZoneField(edit zone: Draft<Text>) {
  live matches = Server.area.time_zones(@zone.text())

  <div>
    <label for="time-zone">"Time zone"</label>
    <combobox.Combobox
      id="time-zone"
      placeholder="Type a city"
      form-part={edit @zone}
      text={@zone.text()}
      options={@matches else []}
      on.input={@zone.set(value)}
      on.pick={@zone.set(value)}
    >
      view row(name) { {name} }
    </combobox.Combobox>
    <small class="muted">"A month can be handed in once it has ended there."</small>
  </div>
}
