// Writes a survey's findings as text.
import parallel
import unicode
import ./advice { Advice }
import ./exposure { Weakness }
import ./plan { Point }
import ./search { report_resolution }
import ./separation { Separation }
import ./survey { Finding, Harm, Survey }

// Passes the report to `add` a fire at a time.
pub fn write<E>(survey: Survey, add: fn([u8]) fails E) {
  for text in parallel.filled_by(survey.findings.size, fire => finding_text(survey, fire)) {
    add(text)
  }

  unsafe = survey.findings.count(finding => not finding.is_safe())
  add("Fires that would overheat a wall: {unsafe} of {survey.findings.size}\n")
}

fn finding_text(survey: Survey, fire: Size) -> Text {
  finding = survey.findings[fire]
  var out = "If {finding.fire.name()} burns:\n"
  for i, round in finding.spread.rounds {
    names = round.map(stack => survey.findings[stack].fire.name()).join(", ")
    out.add("  {if i == 0 { "It" } else { "Then it" }} spreads to {names}.\n")
  }

  for i, grid in survey.grids {
    if finding.harm_to(i) is some(harm) {
      add_harm(edit out, grid.wall.name, harm)
    } else {
      out.add("  {grid.wall.name} passes, with {heat_text(finding.peaks[i])}.\n")
    }
  }

  if finding.advice is some(advice) {
    if finding.is_safe() {
      cause = survey.first_harmful_fire(fire) else panic("only such a fire leads to advice")
      out.add("  It would catch if {cause.fire.name()} burns, and that fire overheats a wall.\n")
    }

    add_advice(edit out, advice)
  }

  out.add("\n")
  out
}

fn add_advice(edit out: Text, advice: Advice) {
  match advice {
    :move(offset, to) => {
      corners = to.corners.map(corner => "[{meters(corner.x)}, {meters(corner.y)}]").join(", ")
      out.add("  MOVE it {directions(offset)}. Rechecked there, every sampled point passes.\n")
      out.add("    Its corners would be [{corners}]\n")
    }
    :no_position(within) => {
      out.add("  NO POSITION was found within {meters(within)} m that's free and passes.\n")
    }
  }
}

pub fn directions(offset: Point) -> Text {
  var legs = List<Text>()
  for (length, forward, back) in [(offset.y, "north", "south"), (offset.x, "east", "west")] {
    if length != 0 {
      legs.push("{meters(length.abs())} m {if length > 0 { forward } else { back }}")
    }
  }

  legs.join(" and ")
}

expect directions(Point { x: -1500, y: 20 }) == "0.02 m north and 1.5 m west"

fn add_harm(edit out: Text, wall: Str, harm: Harm) {
  out.add("  {wall} is VULNERABLE:\n")
  for line in unicode.format_table(harm.weaknesses.map(cells), [:left, :left, :right]).lines() {
    out.add("    {line}\n")
  }

  out.add("    {separation_text(harm.separation)}\n")
}

// Rounds to centimeters: down for what there is, and up for what's needed.
fn separation_text(separation: Separation) -> Text {
  now = "The separation is {meters(separation.now.floor_div(10) * 10)} m"
  match separation.needed {
    :at(distance, offset) => {
      "{now}. It needs {meters(distance.round_up(10))} m, with the fire {directions(offset)} of where it is."
    }
    :beyond(move) => "{now}. Even {meters(move)} m more wouldn't be enough."
  }
}

pub fn heat_text(peak: F32) -> Text {
  if peak == 0.0 {
    "no heat at all"
  } else if peak < report_resolution {
    "under 0.1 kW/m²"
  } else {
    "up to {peak.to_fixed(1)} kW/m²"
  }
}

fn cells(weakness: Weakness) -> List<Text> {
  (spot, limit) = (weakness.hottest, weakness.material.limit)

  // Rounding mustn't make it look as if it were within its limit.
  heat = if F64(spot.heat).round_to(1) > limit {
    spot.heat.to_fixed(1)
  } else {
    "just over {limit}"
  }

  [
    weakness.name else "(the wall itself)",
    weakness.material.name,
    "{heat} kW/m²",
    "limit {limit}",
    "at {meters(spot.along)} m along, {meters(spot.up)} m up",
  ]
}

// Is exact, and has no more digits than it needs.
pub fn meters(millimeters: Int) -> Text { (F64(millimeters) / 1000.0).without_exponent() }

expect meters(-250) == "-0.25" and meters(3000) == "3" and meters(9_999_999_999) == "9999999.999"
