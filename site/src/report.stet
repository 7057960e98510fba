// The measurement, in words and as a table.
import fields
import extra/data_table { column }
import ./chart { Chart }
import ./deck { StayOut }
import ./findings { Findings }
import ./watch { Reading, Watch }
import ./wording { centimeters }

pub view Report(watches: List<Watch>, found: Findings, before: Findings?, can_stay_out: Bool) {
  <section class="report" id="reading">
    <hgroup>
      <p class="kicker">"Your reading"</p>
      <h2>{wording.verdict_headline(found)}</h2>
      <p class="basis">"From {found.sparks} sparks"</p>
      if before is some(earlier) { <p class="basis">{wording.before_this_round(earlier)}</p> }
    </hgroup>
    <p>{wording.explanation(found, can_stay_out)}</p>
    if can_stay_out { <footer><StayOut/></footer> }
    <Chart watches={watches}/>
    <ReadingsTable readings={findings.readings(watches)}/>
    <small>
      "Each figure is how far ahead of the mast a spark had to be to look level. A liking for one "
      "side raises one direction’s figure and lowers the other’s, so it drops out of their mean. "
      {wording.bias_note(found)}
    </small>
  </section>
}

data Row { sea: Text, speed: Text, leftward: Text, rightward: Text, lead: Text, gap: Text }
Row is fields.Fields

fn row_for(reading: Reading) -> Row {
  Row {
    sea: reading.sea.title,
    speed: "{reading.sea.speed} m/s",
    leftward: "{-reading.leftward} ms",
    rightward: "{reading.rightward} ms",
    lead: "{reading.lead_ms()} ms",
    gap: "{centimeters(reading.lead_mm())} cm",
  }
}

view ReadingsTable(readings: List<Reading>) {
  live columns = [
    column("sea", "Watch", sortable: false),
    column("speed", "Speed", sortable: false, numeric: true),
    column("leftward", "Leftward", sortable: false, numeric: true),
    column("rightward", "Rightward", sortable: false, numeric: true),
    column("lead", "Mean lead", sortable: false, numeric: true),
    column("gap", "At the masthead", sortable: false, numeric: true),
  ]
  live table = data_table.table(readings.map(row_for), row => row.sea, @columns)

  <data_table.Table table={@table} label="Your lead in each watch"/>
}
