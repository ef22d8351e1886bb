// Draws a lawn, in its own units, with its hoses and posts. It's meant to print well in gray too.
import markup
import vectors { Vec2 }
import ./captions { Line, caption }
import ./layout { Layout, hose_width, lawn_height, lawn_width, post_radius }
import ./loops
import ./page_style { ink, sage_green }
import ./placement
import ./plane { Point, mm }
import ./puzzle { Puzzle }
import ./tight { Tight }

const red = "#e0482f"
const dark_red = "#7a1a0c"
const post_top = "#fffdf5"
const grass = "#f1f6e4"

// The lettering on a lawn, for the size that it's printed at. A drop is how far below the middle of
// its circle a letter stands. Halving the usual fonts would take them under 2 mm.
table Scale | post_font: Int | post_drop: Int | order_font: Int | order_drop: Int | tap_font: Int
    | note_font: Int {
  full | 350 | 125 | 300 | 105 | 320 | 350
  half | 410 | 145 | 410 | 145 | 410 | 410
}

// The lawn, with the question and a line for the answer below it.
pub fn puzzle_figure(shown: Layout) -> Html {
  posts = List.filled_by(shown.posts.size, post => {
    post_mark(shown, post, :full, fill: post_top, text: ink)
  })

  """
    {lawn()}
    {slack_hose(shown.hose, id_suffix: "", edge: "#1d4d2b", fill: "#62b868")}
    {fittings(shown, :full)}
    {posts}
    {caption(:first, "Both ends stay where they are, and the hose is pulled tight. It slides over itself, but never over a post.")}
    {caption(:second, "Which posts will it press against? List them in order, starting from the tap.")}
    {captions.blank_answer()}
    """
}

// The solved lawn, with the answer below it.
pub fn key_figure(solved: Puzzle) -> Html {
  """
    {solved_lawn(solved, :full, note_line: :second, id_suffix: "")}
    {caption(:first, "The tight hose presses against the dark posts, in the order of their numbers.")}
    {captions.answer(solved.answer_text())}
    """
}

// The solved lawn at half size. Several share a page, so each needs its own `id_suffix`.
pub fn half_size_key(solved: Puzzle, id_suffix: Str) -> Html {
  """
    <g transform="scale(0.5)">
    {solved_lawn(solved, :half, note_line: :first, id_suffix)}
    </g>
    """
}

// The key lays the tight hose over a faded copy of the slack one. The note about a shaded loop goes
// on `note_line`, which is the first line that the caller leaves free.
fn solved_lawn(solved: Puzzle, scale: Scale, note_line: Line, id_suffix: Str) -> Html {
  shown = solved.layout
  answer = solved.tight.answer()
  posts = List.filled_by(shown.posts.size, post => {
    if answer.has(post) {
      post_mark(shown, post, scale, fill: ink, text: "white")
    } else {
      post_mark(shown, post, scale, fill: post_top, text: ink)
    }
  })

  places = placement.badge_places(solved)
  badges = List.filled_by(places.size, i => order_badge(places[i], i + 1, scale))
  """
    {lawn()}
    {decoy_marks(solved, scale, note_line, id_suffix)}
    {slack_hose(shown.hose, id_suffix, edge: "#a3c2a2", fill: "#d5e9cd")}
    {tight_hose(solved.tight, id_suffix)}
    {fittings(shown, scale)}
    {posts}
    {badges}
    """
}

fn lawn() -> Html {
  """
    <rect width="{lawn_width}" height="{lawn_height}" rx="400" fill="{grass}" stroke="{sage_green}" stroke-width="40"/>
    """
}

fn coordinates(points: [Point]) -> Text { points.map(at => "{at.x},{at.y}").join(" ") }

const edge_width = 35

// Draws a piece of hose over whatever is there. Its edges stop one point short at each end, so
// that it joins the hose beneath with no seam.
fn strand(points: [Point], edge: Str, fill: Str) -> Html {
  """
    <polyline points="{coordinates(points[1..points.size - 1])}" stroke="{edge}" stroke-width="{hose_width}"/>
    <polyline points="{coordinates(points)}" stroke="{fill}" stroke-width="{hose_width - 2 * edge_width}"/>
    """
}

// How many points on each side of a crossing are drawn again, on top.
const bridge_reach = 4

// The later strand is always on top, as when a hose is paid out. So it can't knot around itself.
fn slack_hose(hose: [Point], id_suffix: Str, edge: Str, fill: Str) -> Html {
  bridges = loops.crossings(hose).map(crossing => {
    strand(hose[crossing.later - bridge_reach..crossing.later + bridge_reach + 2], edge, fill)
  })

  """
    <g id="slack{id_suffix}" fill="none" stroke-linejoin="round">
    {strand(hose, edge, fill)}
    {bridges}
    </g>
    """
}

// Each straight run is drawn again over what came before, so that its crossings can be followed,
// and has an arrow that points away from the tap.
fn tight_hose(pulled: Tight, id_suffix: Str = "") -> Html {
  runs = pulled.runs()
  var marks = List<Html>()
  for i, run in runs {
    inset = run.heading() * F64(edge_width)
    start = Point.nearest(run.from.vector() + inset)
    end = Point.nearest(run.to.vector() - inset)
    marks.push(strand([run.from, start, end, run.to], dark_red, red))
    marks.push(arrow(placement.arrow_tip(run, runs[i + 1..]), run.heading()))
  }

  """
    <g fill="none" stroke-linejoin="round">
    <polyline id="tight{id_suffix}" points="{coordinates(pulled.path)}" stroke="{dark_red}" stroke-width="{hose_width}"/>
    <polyline points="{coordinates(pulled.path)}" stroke="{red}" stroke-width="{hose_width - 2 * edge_width}"/>
    {marks}
    </g>
    """
}

fn arrow(tip: Vec2<F64>, heading: Vec2<F64>) -> Html {
  back = heading * -0.7 * F64(mm)
  wings = [tip + back * 1.5 + back.perpendicular(), tip, tip + back * 1.5 - back.perpendicular()]
  """
    <polyline points="{coordinates(wings.map(at => Point.nearest(at)))}" stroke="white" stroke-width="45"/>
    """
}

fn order_badge(at: Point, order: Int, scale: Scale) -> Html {
  """
    <g class="order"><circle cx="{at.x}" cy="{at.y}" r="{placement.badge_radius}" fill="white" stroke="{dark_red}" stroke-width="35"/><text x="{at.x}" y="{at.y + scale.order_drop}" font-size="{scale.order_font}" font-weight="bold" text-anchor="middle" fill="{dark_red}">{order}</text></g>

    """
}

fn decoy_marks(solved: Puzzle, scale: Scale, note_line: Line, id_suffix: Str) -> Html {
  decoy = solved.decoy else return ""
  note = "The shaded loop catches nothing: the hose slips right past {puzzle.letters(solved.decoy_posts())}."
  """
    <polygon id="decoy{id_suffix}" points="{coordinates(decoy.ring)}" fill="#f9e29a"/>
    {caption(note_line, note, scale.note_font)}
    """
}

fn post_mark(shown: Layout, post: Size, scale: Scale, fill: Str, text: Str) -> Html {
  at = shown.posts[post]
  """
    <g class="post"><circle cx="{at.x}" cy="{at.y}" r="{post_radius - 25}" fill="{fill}" stroke="#5b3a1e" stroke-width="50"/><text x="{at.x}" y="{at.y + scale.post_drop}" font-size="{scale.post_font}" font-weight="bold" text-anchor="middle" fill="{text}">{puzzle.letter(post)}</text></g>

    """
}

// The tap and the nozzle. Each has a round hub, which the hose may leave at any angle.
fn fittings(shown: Layout, scale: Scale) -> Html {
  (tap, nozzle) = (shown.tap(), shown.nozzle())
  """
    <g transform="translate({tap.x} {tap.y})" fill="#e3b94e" stroke="#5d4712" stroke-width="35" stroke-linejoin="round">
    <path d="M-900 -110H0V110H-900zM-540 -110V-330H-700V-440H-260V-330H-420V-110z"/><circle r="220"/>
    <text x="-380" y="620" font-size="{scale.tap_font}" text-anchor="middle" fill="{ink}" stroke="none">tap</text>
    </g>
    <g transform="translate({nozzle.x} {nozzle.y})" fill="#e3b94e" stroke="#5d4712" stroke-width="35" stroke-linejoin="round">
    <path d="M0 -160L470 -70V70L0 160z"/><circle r="220"/>
    <path d="M560 0H740M550 -110L710 -200M550 110L710 200" stroke="#3d8fc9" stroke-width="45" stroke-linecap="round"/>
    </g>
    """
}
