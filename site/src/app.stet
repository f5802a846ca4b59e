import ./rules/calendar
import ./session
import ./views/map { DistrictMap }

view Page() {
  <div class="console">
    <header class="masthead">
      <h1>"Water Today " <em>"or Wait"</em></h1>
      <p>{calendar.long_date(session.today)}</p>
    </header>
    <main>
      <div class="desk"><DistrictMap/></div>
    </main>
  </div>
}
