// The figures under the yard, or in its corner.
import ./player
import ./rules/lap
import ./rules/narrator
import ./rules/pan

pub view Gauges() {
  <dl class="gauges">
    <Gauge name="Water" reading="{player.water} ml"/>
    <Gauge name="Pitch" reading={pan.name_of_note(pan.note_at(player.water))}/>
    <Gauge name="Pulse" reading="{player.tempo} bpm"/>
    <Gauge name="Lap" reading="{lap.lap_at(player.tick)}"/>
    <Gauge name="Fled" reading="{narrator.meters_fled(player.tick)} m"/>
    <Gauge name="Escaped" reading="0 m"/>
  </dl>
}

view Gauge(name: Str, reading: Str) {
  <div><dt>{name}</dt><dd>{reading}</dd></div>
}
