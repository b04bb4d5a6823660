// The screens where an owner lists a horse and edits it.
import editing { Draft }
import router
import ../../share/clashes { Clash }
import ../../share/dates
import ../../share/profile { Coat, Level, Marking, Profile }
import ../../share/rides { Rides }
import ../../share/workload { Workload }
import ../../src/calendar
import ../../src/diaries
import ../../src/horses { Listing }
import ./layout { Field, Shell }
import ./portrait { BesidePortrait, Portrait }
import ./week_overlay { WeekPicker }

view NewHorseScreen() at "/list-a-horse" in Shell {
  var draft = Draft<Listing>.blank()

  <title>"List a horse"</title>
  <h1>"List a horse"</h1>
  <form
    class="full-width"
    edits={edit @draft}
    key={1}
    on.submit={
      id = await Server.horses.add(form)
      router.push("/horses/{id}")
    }
  >
    <ProfileFields draft={edit @draft.profile}/>
    <WeekFields draft={edit @draft} shared_rides={Rides {}} riders={[]} clashes={List<Clash>()}/>
    <footer>
      <button class="primary">"Put on the board"</button>
      <button type="button" on.click={router.push("/")}>"Cancel"</button>
    </footer>
  </form>
}

view EditHorseScreen(id: Text) at "/horses/{id}/edit" in Shell {
  live horse = await Server.horses.to_edit(id)
  live today = await Server.calendar.today()
  var draft = Draft.of(@horse.listing)
  live clashes = Server.diaries.check_edit(
    id,
    @draft.limit.value() else @horse.listing.limit,
    @draft.own_rides.value() else Rides {},
  )

  <title>"Edit {@horse.listing.profile.name}"</title>
  <h1>"Edit {@horse.listing.profile.name}"</h1>
  <form
    class="full-width"
    edits={edit @draft}
    key={id}
    on.submit={
      await Server.horses.update(id, form)
      router.push("/horses/{id}")
    }
  >
    <ProfileFields draft={edit @draft.profile}/>
    <WeekFields
      draft={edit @draft}
      shared_rides={@horse.shared_rides}
      riders={@horse.riders}
      clashes={@clashes}
    />
    <p class="start">
      "A change to your rides, or a lower limit, starts on {dates.long(dates.next_monday(@today))}. A higher limit applies at once."
    </p>
    <footer>
      <button class="primary">"Save"</button>
      <button type="button" on.click={router.push("/horses/{id}")}>"Cancel"</button>
    </footer>
  </form>
}

view ProfileFields(edit draft: Draft<Profile>) {
  <BesidePortrait coat={@draft.coat.value() else :bay} marking={@draft.marking.value() else :plain}>
    <div class="fields">
      <Field label="Name" value={edit @draft.name} required autocomplete="off"/>
      <Field label="Breed and height" value={edit @draft.breed} placeholder="Morgan, 15 hands"/>
    </div>
    <div class="fields">
      <label>
        "Coat"
        <select value={edit @draft.coat}>
          for coat in Coat.all { <option value={coat.name}>{coat.label}</option> }
        </select>
      </label>
      <label>
        "Face marking"
        <select value={edit @draft.marking}>
          for marking in Marking.all { <option value={marking.name}>{marking.label}</option> }
        </select>
      </label>
      <label>
        "Suits"
        <select value={edit @draft.level}>
          for level in Level.all { <option value={level.name}>{level.label}</option> }
        </select>
      </label>
    </div>
    <div>
      <label>
        "What riders should know" <textarea rows="3" value={edit @draft.about}></textarea>
      </label>
    </div>
  </BesidePortrait>
}

view WeekFields(
  edit draft: Draft<Listing>,
  shared_rides: Rides,
  riders: [Text],
  clashes: List<Clash>?,
) {
  <h2>"Price and limit"</h2>
  <div class="fields">
    <div>
      <Field label="Dollars per riding day" inputmode="decimal" value={edit @draft.price} required/>
      <small class="muted">"A proposal keeps the price that it was made at."</small>
    </div>
    <div>
      <Field
        label="Weekly limit in effort points"
        type="number"
        value={edit @draft.limit}
        required
      />
      <small class="muted">
        "This covers everyone's rides, and yours too. Five moderate rides are 10."
      </small>
    </div>
  </div>
  <h2>"Your own rides"</h2>
  if @draft.limit.value() is some(limit) {
    <WeekPicker
      load={Workload { rides: shared_rides, limit }}
      riders={riders}
      wanted={@draft.own_rides.value() else Rides {}}
      clashes={clashes}
      on.change={@draft.own_rides.set(value)}
    />
  } else {
    <p class="empty">"Enter a weekly limit from 1 to 21, and then choose your rides."</p>
  }
}
