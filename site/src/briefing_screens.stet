// The briefing for someone's current shift, or for one that they've picked.
import icons { Icon }
import ../../share/status { status_of }
import ../../share/vocabulary { Section }
import ../../src/account
import ../../src/acknowledgments { Reading }
import ../../src/briefings { Briefing }
import ./briefing_context { Colleagues, OutageNotice, PlaceCard, UpcomingShifts }
import ./layout { Shell }
import ./problem_card { ProblemCard }
import ./receipts
import ./rides
import ./sign_off { SignOff }
import ./start_at_top { StartAtTop }
import ./symbols { StatusBadge }
import ./times

view CurrentBriefing() at "/" in Shell {
  live current = await Server.briefings.current()
  live is_officer = await Server.account.is_officer()

  <title>"Your briefing"</title>
  if @current is some(briefing) {
    <BriefingSheet briefing={briefing}/>
  } else {
    <NoShift is_officer={@is_officer}/>
  }
}

view ShiftBriefing(id: Text) at "/briefings/{id}" in Shell {
  live briefing = await Server.briefings.for_shift(id)

  <title>"Briefing for {@briefing.shift.person}"</title>
  <BriefingSheet briefing={@briefing}/>
}

view NoShift(is_officer: Bool) {
  <h1>"Your briefing"</h1>
  <div class="empty">
    <Icon name={icons.calendar_off}/>
    <h2>"You have no shift coming up"</h2>
    if is_officer {
      <p>
        "Briefings come from the roster. Add your " <a href="/stations">"stations and vehicles"</a>
        ", " <a href="/people">"invite the crew"</a> ", and then "
        <a href="/roster">"record their shifts"</a> "."
      </p>
    } else {
      <p>
        "Your briefing appears here once an officer puts you on the roster. Until then, you can "
        <a href="/stations">"read any station's log"</a> "."
      </p>
    }
  </div>
}

view BriefingSheet(briefing: Briefing) {
  var opened = receipts.reading_of(briefing)

  shift = briefing.shift

  // `opened` takes in all that's here, so none of it may be behind the reader.
  <StartAtTop/>
  <BriefingHeader briefing={briefing}/>
  <SwapNotice
    key={(shift.id, shift.posting.vehicle_id, shift.posting.starts, @opened.ridden_id)}
    briefing={briefing}
    on.dismiss={@opened = receipts.reading_of(briefing)}
  />
  <OutageNotice briefing={briefing}/>
  <div class="places">
    for place in briefing.places key place.subject.id() {
      <PlaceCard place={place} shift={briefing.shift}/>
    }
  </div>
  <div class="briefing">
    <div class="briefing-sections">
      for section in Section.all {
        <BriefingSection briefing={briefing} section={section} opened={@opened}/>
      }
      if briefing.is_own { <SignOff briefing={briefing} opened={edit @opened}/> }
    </div>
    <aside>
      <Colleagues shifts={briefing.colleagues}/>
      <UpcomingShifts shifts={briefing.upcoming} current_id={briefing.shift.id}/>
    </aside>
  </div>
}

view BriefingHeader(briefing: Briefing) {
  shift = briefing.shift
  whose = if briefing.is_own { "Your" } else { "{shift.person}'s" }
  when = if briefing.has_started { "On duty now" } else { times.short_day(shift.posting.starts) }

  unread = briefing.items.count(item => item.unread.has(true))

  <header id="briefing-top" tabindex="-1">
    <hgroup>
      <p class="eyebrow">"{whose} briefing · {when}"</p>
      <h1>"{rides.label(shift)} at {shift.station}"</h1>
      <p>{times.hours(shift.posting)}</p>
    </hgroup>
    <StatusBadge
      status={status_of(briefing.is_due, briefing.acknowledged_at is not none, unread)}
      unread={unread}
    />
  </header>
}

// This also reaches those who have no sign-off to make, and those who are swapped back.
view SwapNotice(briefing: Briefing, on.dismiss) {
  var known = briefing.shift.ride

  ride = briefing.shift.ride

  if ride.vehicle_id == @known.vehicle_id and ride.starts == @known.starts { return }
  <div id="swapped" class="sign-off interrupted" role="alert">
    <div>
      <strong>"{if briefing.is_own { "Your" } else { "This" }} briefing has changed"</strong>
      <p>"It's now for {ride.vehicle else "the station alone"}."</p>
    </div>
    <button
      on.click={
        @known = ride
        on.dismiss()
      }
    >
      "Read it again"
    </button>
  </div>
}

view BriefingSection(briefing: Briefing, section: Section, opened: Reading) {
  items = briefing.items.filter(item => item.section == section)

  <section id={section.name} class="problems">
    <h2>
      <SectionIcon section={section}/>{section.title}<span class="count">"{items.size}"</span>
    </h2>
    if items.is_empty() { <p class="nothing">{when_empty(section)}</p> }
    for item in items key item.problem.id {
      <ProblemCard
        problem={item.problem}
        subject_name={item.subject_name}
        unread={item.unread}
        has_just_arrived={briefing.is_own and receipts.has_just_arrived(opened, item)}
      />
    }
  </section>
}

view SectionIcon(section: Section) {
  <Icon
    name={match section {
      :new => icons.siren
      :standing => icons.pin
      :fixed => icons.wrench
    }}
  />
}

table when_empty(section: Section) -> Str {
  :new      => "Nothing new is open."
  :standing => "Nothing is left over from last time."
  :fixed    => "Nothing from last time has been fixed."
}
