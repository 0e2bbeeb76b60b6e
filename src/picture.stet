// Draws the dance in the sky above the giant. Time runs from left to right, and pitch goes up.
import markup
import random
import ./air { Air }
import ./score { Breath, Dance, Note }
import ./tunes
import ./tuning { Tuning, Way }

const giant: Html = embed "giant.svg"

const left_edge = 70.0
const sky_width = 1460.0

// These heights, from the top down, keep the notes off the words. A word stands on its line.
const title_line = 56
const caption_line = 84

// The players' names are on two lines. With their strains' letters they reach further under each
// other, so the upper line is then raised.
const raised_name_line = 120
const upper_name_line = 124
const lower_name_line = 140

// Every note fits between the players' names and the wind, up to the larks' B6 in the moon scale.
const home_line = 351.0
const semitone_height = 5.6
const wind_line = 592.0
const full_wind_height = 20.0

// The moon hangs behind everything, so it needs no room of its own.
const moon_line = 120

// A note's curve has a point this often.
const point_ms = 30

table color(way: Way) -> Str {
  :outward => "#ffd36b"
  :inward  => "#8fd3f4"
}

fn x_at(ms: Int, dance: Dance) -> F64 { left_edge + sky_width * F64(ms) / F64(dance.length_ms()) }

// A note is drawn at the pitch that it really sounds, so it droops when the air sags.
fn stroke(note: Note, breath: Breath, airs: [Air], start_ms: Int, dance: Dance) -> Html {
  semitones = dance.tuning_in(breath.scene).degree(note.pipe, breath.way) + 12 * note.player.octave
  var points = ""
  for later_ms in note.from..note.until + point_ms by point_ms {
    ms = min(later_ms, note.until - 1)
    pitch = F64(semitones) + F64(airs[ms].bend_cents(note)) / 100.0
    y = home_line - semitone_height * pitch
    points.add("{x_at(start_ms + ms, dance).to_fixed(1)},{y.to_fixed(1)} ")
  }

  (width, opacity) = if note.player is :piper | :whistle { (4.5, 1.0) } else { (2.2, 0.5) }
  "<polyline points='{points}' stroke-width='{width}' opacity='{opacity}'/>"
}

// The strength of the wind, which goes above a line as he breathes out and below as he breathes in.
fn gust(way: Way, airs: [Air], start_ms: Int, dance: Dance) -> Html {
  var points = ""
  for later_ms in 0..airs.size + point_ms by point_ms {
    ms = min(later_ms, airs.size - 1)
    height = full_wind_height * F64(airs[ms].wind) / F64(air.full)
    y = if way is :outward { wind_line - height } else { wind_line + height }
    points.add("{x_at(start_ms + ms, dance).to_fixed(1)},{y.to_fixed(1)} ")
  }

  "<polygon points='{points}' fill='{color(way)}' stroke='none' opacity='.55'/>"
}

fn sky_of_notes(dance: Dance) -> List<Html> {
  var groups = List<Html>()
  for at, breath in dance.breaths {
    airs = air.of(breath)
    start_ms = dance.start_ms(at)
    strokes = breath.notes.map(note => stroke(note, breath, airs, start_ms, dance))
    wind = gust(breath.way, airs, start_ms, dance)
    groups.push("<g stroke='{color(breath.way)}'>{wind}{strokes}</g>\n")
  }

  groups
}

// Names each newcomer, and hangs the moon in the silence of the held breath.
fn landmarks(dance: Dance) -> List<Html> {
  has_strains = dance.breaths.any(breath => breath.scene is :round(_, strain, _) and strain > 0)
  upper_line = if has_strains { raised_name_line } else { upper_name_line }
  var marks = List<Html>(), round = 0
  for at, breath in dance.breaths {
    x = x_at(dance.start_ms(at), dance).to_fixed(1)
    if breath.scene is :round(newcomer, strain, _) and breath.way is :outward {
      // Every other round's name is on the upper line, so that it doesn't run into its neighbors.
      y = if round % 2 == 0 { lower_name_line } else { upper_line }
      letter = if has_strains { " {tunes.letter(strain)}" } else { "" }
      marks.push("<text x='{x}' y='{y}'>{newcomer.name}{letter}</text>")
      round += 1
    } else if breath.scene is :gasp {
      still_ms = dance.start_ms(at) + breath.blow_ms + breath.still_ms / 2
      moon_x = x_at(still_ms, dance).to_fixed(1)
      marks.push("<circle cx='{moon_x}' cy='{moon_line}' r='110' fill='url(#moon)'/>")
    }
  }

  marks
}

// The height of his chest, which follows the curve of his smock in giant.svg.
fn chest_y(x: F64) -> F64 {
  if x < 680.0 {
    683.0 + (680.0 - x).powi(2) / 1050.0
  } else {
    683.0 + (x - 680.0).pow(1.6) / 145.0
  }
}

// Where a pipe stands, and the line that its call's name is written on. Its answer's is below that.
data Stand { x: Int, top: Int, foot: Int, call_line: Int }

const stands: List<Stand> = List.filled_by(8, at => {
  foot = 722 + 4 * at
  Stand { x: 560 + 56 * at, top: 640 + 7 * at, foot, call_line: foot + 36 }
})

// Whether a stalk that's rooted here could touch a pipe's note names. They reach 20 to each side
// and 15 above their line, and a stalk leans by up to 11.
fn is_among_names(x: F64, y: F64) -> Bool {
  stands.any(stand => (x - F64(stand.x)).abs() < 31.0 and y > F64(stand.call_line - 17))
}

fn barley() -> List<Html> {
  var rng = random.new(1), stalks = List<Html>()
  for _ in 0..260 {
    x = 500.0 + 520.0 * rng.float()
    y = chest_y(x) + 6.0 + 40.0 * rng.float()
    lean = rng.between(-12, 22)
    if is_among_names(x, y) { continue }
    stalks.push("""
      <path d="M0 0v-13M0-16v-1M0-20v-1M0-24v-1" transform="translate({x.to_fixed(0)} {y.to_fixed(0)}) rotate({lean})"/>
      """)
  }

  stalks
}

// The eight pipes of a row, each with its two notes.
fn pipes(tuning: Tuning) -> List<Html> {
  List.filled_by(8, at => {
    pipe = at + 1
    Stand { x, top, foot, call_line } = stands[at]
    html: Html = """
      <rect x="{x - 7}" y="{top}" width="14" height="{foot - top}" rx="3" fill="#f3e6c4" stroke="#5a3428"/>
      <text x="{x}" y="{top + 17}" fill="#38241f">{pipe}</text>
      <text x="{x}" y="{call_line}" fill="{color(:outward)}">{tuning.note_name(pipe, :outward)}</text>
      <text x="{x}" y="{call_line + 18}" fill="{color(:inward)}">{tuning.note_name(pipe, :inward)}</text>
      """
    html
  })
}

pub fn draw(dance: Dance, caption: Str) -> Text {
  svg: Html = """
    <svg xmlns="http://www.w3.org/2000/svg" viewBox="0 0 1600 900" font-family="Georgia, serif">
    <linearGradient id="dusk" x2="0" y2="1"><stop stop-color="#10142e"/><stop offset=".62" stop-color="#2c2650"/><stop offset=".9" stop-color="#b8603f"/></linearGradient>
    <radialGradient id="moon"><stop offset=".3" stop-color="#fff1c9"/><stop offset=".31" stop-color="#ffd36b" stop-opacity=".25"/><stop offset="1" stop-color="#ffd36b" stop-opacity="0"/></radialGradient>
    <rect width="1600" height="900" fill="url(#dusk)"/>
    <g fill="#b9b3d6" font-size="15" font-style="italic">{landmarks(dance)}</g>
    <text x="70" y="{title_line}" font-size="32" fill="#f3e6c4">The Giant's Harvest Reeds</text>
    <text x="70" y="{caption_line}" font-size="17" fill="#b9b3d6">{caption}. <tspan fill="{color(:outward)}">He breathes out</tspan>, <tspan fill="{color(:inward)}">and he breathes in</tspan>.</text>
    <g fill="none" stroke-linecap="round" stroke-linejoin="round">{sky_of_notes(dance)}</g>
    {giant}
    <g stroke="#dcae4a" stroke-width="2.2" stroke-linecap="round" opacity=".8">{barley()}</g>
    <g font-size="15" font-weight="bold" text-anchor="middle">{pipes(dance.tuning)}</g>
    </svg>
    """
  svg.xml()
}
